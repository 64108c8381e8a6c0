// Runs the whole command on a simulated machine, on the examples. The other tests that run it are
// in cases, refusals, reworked, usual_supplier and wrong_or_unfinished.
import server/scenarios { CommandResult, run_command }

pub const example: Str = embed "../examples/bathrooms.json"
pub const example_report: Str = embed "../examples/bathrooms.txt"
const readme: Str = embed "../README.md"

pub fn with_tool(scene: fn()) {
  scenarios.run(main, autostart: false, files: [("job.json", example)], scene)
}

// The first block in README.md that's fenced as this language.
fn readme_block(language: Str) -> Text {
  rest = readme.cut_text("```{language}\n").1 else panic("README.md has such a block")
  rest.cut_text("```").0
}

test "README.md's first job gets the report that's shown there" with scenarios {
  with_tool(() => {
    expect run_command("-", input: readme_block("json"))
      == CommandResult { stdout: readme_block("text") }
  })
}

test "the example is split, from a file or standard input" with scenarios {
  with_tool(() => {
    expect run_command("job.json") == CommandResult { stdout: example_report }
    expect run_command("-", input: example) == CommandResult { stdout: example_report }
  })
}

test "a search that's cut short says how far off it could be" with scenarios {
  with_tool(() => {
    ran = run_command("job.json --work-limit 0")
    expect ran.exit_code == 0
    expect ran.stdout.ends_with("""
      Total delivered cost: 3,323.24
      This is at most 244.33 above the cheapest possible, which is no less than 3,078.91.
      A higher --work-limit may narrow that gap.

      """)
  })
}

test "shortages are named, and the rest is still ordered" with scenarios {
  with_tool(() => {
    ran = run_command("-", input: example.replace("2027-03-08", "2027-03-01"))
    expect ran.exit_code == 1
    expect ran.stdout.starts_with("Purchase order 1: Crane Wholesale")
    expect ran.stdout.ends_with("""
      Shortages
        Material      Short  Deadline
        Floor tile  92.4 m2  2027-03-01  no one supplier can cover "floor"
        Tile trim    37.8 m  2027-03-01  no one supplier can cover "floor"
        Adhesive     180 kg  2027-03-01

      Too late for a shortage
        Material    Deadline    Supplier     Arrives
        Floor tile  2027-03-01  Ashby Tiles  2027-03-02
        Tile trim   2027-03-01  Ashby Tiles  2027-03-02
        Adhesive    2027-03-01  Ashby Tiles  2027-03-02

      No single supplier can fill the whole job.

      Total delivered cost: 606.00, which leaves the shortages above
      This is the cheapest possible.

      """)
  })
}

test "with no quotes, everything is short" with scenarios {
  with_tool(() => {
    ran = run_command("-", input: example.cut_text(`"quotes"`).0 + `"quotes": []}`)
    expect ran.exit_code == 1 and ran.stdout.contains("900 kg  2027-03-22")
    expect run_command("-", input: `{"materials": [], "quotes": []}`).exit_code == 0
  })
}

test "an empty list of delivery discounts, or a minimum of 0, is no term" with scenarios {
  empty = example.replace(`"offers"`, `"delivery_discounts": [], "minimum_order": 0, "offers"`)
  with_tool(() => {
    expect run_command("-", input: empty) == CommandResult { stdout: example_report }
  })
}
