// These tests run the whole command on a simulated machine, most of them with the real Python.
import json
import server/scenarios { CommandResult, run_command }
import ./audit
import ./cases { case_file }
import ./job { Job, Money }
import ./model
import ./samples { matching, offer, quote, stocked }
import ./search { Proposal, Proposals, Search }

const example: Str = embed "../examples/bathrooms.json"
const example_report: Str = embed "../examples/bathrooms.txt"

pub fn with_tool(scene: fn()) {
  scenarios.run(main, autostart: false, files: [("job.json", example)], scene)
}

test "the example is split, from a file or standard input" with scenarios {
  with_tool(() => {
    expect run_command("job.json") == CommandResult { stdout: example_report }
    expect run_command("-", input: example) == CommandResult { stdout: example_report }
  })
}

test "a search that's cut short says how far off it could be" with scenarios {
  with_tool(() => {
    ran = run_command("job.json --work-limit 0")
    expect ran.exit_code == 0
    expect ran.stdout.ends_with("""
      Total delivered cost: 3,323.24
      This is at most 244.33 above the cheapest possible, which is no less than 3,078.91.
      A higher --work-limit may narrow that gap.

      """)
  })
}

test "shortages are named, and the rest is still ordered" with scenarios {
  with_tool(() => {
    ran = run_command("-", input: example.replace("2027-03-08", "2027-03-01"))
    expect ran.exit_code == 1
    expect ran.stdout.starts_with("Purchase order 1: Crane Wholesale")
    expect ran.stdout.ends_with("""
      Shortages
        Material      Short  Deadline
        Floor tile  92.4 m2  2027-03-01  no one supplier can cover "floor"
        Tile trim    37.8 m  2027-03-01  no one supplier can cover "floor"
        Adhesive     180 kg  2027-03-01

      Too late for a shortage
        Material    Deadline    Supplier     Arrives
        Floor tile  2027-03-01  Ashby Tiles  2027-03-02
        Tile trim   2027-03-01  Ashby Tiles  2027-03-02
        Adhesive    2027-03-01  Ashby Tiles  2027-03-02

      No single supplier can fill the whole job.

      Total delivered cost: 606.00, which leaves the shortages above
      This is the cheapest possible.

      """)
  })
}

test "every printed figure agrees with the model's" (seed: u64) with scenarios {
  expect_reworked(model.random_job(seed))
}

test "with terms, every printed figure agrees with the model's" (seed: u64) with scenarios {
  expect_reworked(model.random_job_with_terms(seed))
}

fn expect_reworked(entered: Job) {
  with_tool(() => {
    ran = run_command("-", input: json.encode(entered))
    printed = unpadded(ran.stdout)
    expected = audit.rework(entered, printed)
    expect printed == expected.lines
    expect expected.outcome == model.best_order(entered)
    expect ran.exit_code == if expected.outcome.short == 0 { 0 } else { 1 }
  })
}

fn unpadded(text: Str) -> List<Text> {
  text.lines().filter(line => not line.is_blank()).map(line => line.words().list().join(" "))
}

test "with --prefer, every printed figure agrees with the model's" (seed: u64, has_terms: Bool)
    with scenarios {
  entered = if has_terms { model.random_job_with_terms(seed) } else { model.random_job(seed) }
  with_tool(() => {
    plain = run_command("-", input: json.encode(entered))
    for usual in entered.suppliers() {
      if model.cost_of_staying(usual, entered) is some(extra) {
        expect_kept(entered, usual, extra)
        if extra > 0 { expect_not_kept(entered, usual, extra - 0.01, plain) }
      } else {
        expect_not_kept(entered, usual, 1_000_000_000, plain)
      }
    }
  })
}

fn expect_kept(entered: Job, usual: Str, extra: Money) {
  ran = run_command("--prefer {usual} --within {extra} -", input: json.encode(entered))
  printed = unpadded(ran.stdout)
  expect ran.exit_code == 0
  expect printed.all(line => not line.starts_with("Purchase order") or line.contains(": {usual},"))

  cheapest = Money.units(model.best_order(entered).cents)
  reworked = audit.rework(entered, printed)
  expect reworked.outcome == model.Outcome { short: 0, cents: (cheapest + extra).units }

  // The audit ends with the total, and calls it the cheapest possible.
  var expected = copy reworked.lines
  expected.insert(expected.size - 2, "Kept with {usual}, for {extra} more.")
  if extra > 0 {
    expected[expected.size - 1] =
      "This is at most {extra} above the cheapest possible, which is no less than {cheapest}."
  }

  expect printed == expected
}

fn expect_not_kept(entered: Job, usual: Str, allowance: Money, plain: CommandResult) {
  stdout = plain.stdout.replace("Total delivered", "Not kept with {usual}.\nTotal delivered")
  expect run_command("--prefer {usual} --within {allowance} -", input: json.encode(entered))
    == CommandResult { ..plain, stdout }
}

test "four lengths at one price are settled, for any need near free delivery" with scenarios {
  set_time_limit(120s)
  with_tool(() => {
    for need in 190..=213 {
      ran = run_command("-", input: case_file("four-lengths.json").replace("195", "{need}"))
      expect ran.exit_code == 0
      expect ran.stdout.ends_with("Total delivered cost: 500.55\nThis is the cheapest possible.\n")
    }
  })
}

test "with no quotes, everything is short" with scenarios {
  with_tool(() => {
    ran = run_command("-", input: example.cut_text(`"quotes"`).0 + `"quotes": []}`)
    expect ran.exit_code == 1 and ran.stdout.contains("900 kg  2027-03-22")
    expect run_command("-", input: `{"materials": [], "quotes": []}`).exit_code == 0
  })
}

test "bad input exits with 2, and prints no orders" with scenarios {
  with_tool(() => {
    expect run_command("x")
      == CommandResult { exit_code: 2, stderr: "quote-splitter: \"x\": no such file or folder\n" }
    expect run_command("-", input: example.replace(`"lb"`, `"l"`)) == CommandResult {
      exit_code: 2,
      stderr: "quote-splitter: Brook Supply, bag of Adhesive: l can't be converted to kg\n",
    }

    expect run_command("job.json --work-limit -1").exit_code == 2
  })
}

const grout =
  `{"name": "Grout", "unit": "kg", "needs": [{"quantity": 12, "deadline": "2027-03-08"}]}`

const grout_job = `{"materials": [`
  + grout
  + `], "quotes": [{"supplier": "Ashby", "delivery_date": "2027-03-02", "delivery_charge": 20, `
  + `"offers": [{"material": "Grout", "pack": "tub", "size": 5, "unit": "kg", "price": 11}]}]}`

test "an unknown field, a wrong unit, a dearer discount or a repeated material is refused"
    with scenarios {
  (piece, replacement, message) = each(
    (`11}`, `11, "stock": 2}`, "isn't allowed here. Did you mean stock_packs?"),
    (`"kg", "price"`, `"l", "price"`, "Ashby, tub of Grout: l can't be converted to kg"),
    (
      `11}`,
      `11, "discounts": [{"at_least": 10, "price": 11.01}]}`,
      "Ashby, tub of Grout: the discount for at least 10 raises the price",
    ),
    (grout, "{grout}, {grout}", "Grout is listed twice"),
  )

  with_tool(() => {
    ran = run_command("-", input: grout_job.replace(piece, replacement))
    expect ran.exit_code == 2 and ran.stdout == "" and ran.stderr.ends_with(" {message}\n")
  })
}

test "a usual supplier with no quote is refused, by name" with scenarios {
  with_tool(() => {
    for name in ["Ashbey", "Ashby", "ashby tiles", "Ashby Tiles ", ""] {
      expect run_command("--prefer '{name}' --within 20 -", input: case_file("usual-kept.json"))
        == CommandResult {
          exit_code: 2,
          stderr: "quote-splitter: --prefer: the job has no quote from \"{name}\"\n",
        }
    }
  })
}

test "--within is refused without --prefer, even if it's 0" with scenarios {
  with_tool(() => {
    ran = run_command("--within {each(20, 0)} -", input: case_file("usual-kept.json"))
    expect ran.exit_code == 2
      and ran.stdout == ""
      and ran.stderr.contains("--within needs --prefer")
  })
}

test "--within has a delivery charge's limits" with scenarios {
  with_tool(() => {
    for amount in ["-0.01", "1000000000.01", "9.001", "99999999999999999999", "nine", "9,00", ""] {
      ran = run_command("job.json --prefer 'Ashby Tiles' --within '{amount}'")
      expect ran.exit_code == 2 and ran.stdout == "" and ran.stderr.contains("--within")
    }

    expect run_command("job.json --prefer 'Ashby Tiles' --within 1000000000").stdout
      .contains("\nKept with Ashby Tiles, for 271.50 more.\nTotal delivered cost: 3,524.24\n")
  })
}

test "the plan stays as it is with no allowance, or if another supplier alone is cheaper"
    with scenarios {
  with_tool(() => {
    for (usual, within) in [("Ashby Tiles", ""), ("Brook Supply", "--within 1000")] {
      expect run_command("job.json --prefer '{usual}' {within}") == CommandResult {
        stdout: example_report.replace(
          "Total delivered",
          "Not kept with {usual}.\nTotal delivered",
        ),
      }
    }
  })
}

test "the usual supplier is kept for an order that reaches free delivery to the cent"
    with scenarios {
  set_time_limit(120s)
  with_tool(() => {
    ran = run_command(
      "--prefer Ashby --within 9 -",
      input: case_file("a-cent-from-free-delivery.json"),
    )
    expect ran.exit_code == 0
    expect ran.stdout.contains("\nKept with Ashby, for 9.00 more.\nTotal delivered cost: 500.00\n")
  })
}

test "a supplier isn't kept when the plan is another's complete order, a cent cheaper"
    with scenarios {
  set_time_limit(120s)
  var entered = input.parse(case_file("a-cent-from-free-delivery.json"))
  entered.quotes[1].offers.push(copy entered.quotes[2].offers[0])
  entered.quotes[1].delivery_charge = 85.01
  with_tool(() => {
    ran = run_command("--prefer Brook --within 1 -", input: json.encode(entered))
    expect ran.exit_code == 0
    expect ran.stdout.ends_with("""
        Ashby             500.00             0.00
        Brook             500.01             0.01

      Not kept with Brook.
      Total delivered cost: 500.00
      This is the cheapest possible.

      """)
  })
}

test "a higher work limit is still advised if it would be without --prefer" with scenarios {
  with_tool(() => {
    ran = run_command("job.json --work-limit 0 --prefer 'Ashby Tiles' --within 201")
    expect ran.exit_code == 0
    expect ran.stdout.ends_with("""
      Kept with Ashby Tiles, for 201.00 more.
      Total delivered cost: 3,524.24
      This is at most 445.33 above the cheapest possible, which is no less than 3,078.91.
      A higher --work-limit may narrow that gap.

      """)
  })
}

test "a delivery discount that raises the charge is refused, naming the supplier" with scenarios {
  with_tool(() => {
    expect run_command("-", input: case_file("discount-raises-charge.json")) == CommandResult {
      exit_code: 2,
      stderr: "quote-splitter: Ashby, delivery on 2027-03-02: "
        + "the discount for at least 500 raises the charge\n",
    }
  })
}

test "names that differ by a missing space are refused, naming both" with scenarios {
  (file, message) = each(
    ("group-missing-a-space.json", `"Room 1" is also spelled "Room1"`),
    ("supplier-missing-a-space.json", `"Ashby Tiles" is also spelled "AshbyTiles"`),
  )

  with_tool(() => {
    expect run_command("-", input: case_file(file))
      == CommandResult { exit_code: 2, stderr: "quote-splitter: {message}\n" }
  })
}

test "an empty list of delivery discounts, or a minimum of 0, is no term" with scenarios {
  empty = example.replace(`"offers"`, `"delivery_discounts": [], "minimum_order": 0, "offers"`)
  with_tool(() => {
    expect run_command("-", input: empty) == CommandResult { stdout: example_report }
  })
}

test "a date in the year 0 is refused, with its line" with scenarios {
  with_tool(() => {
    expect run_command("-", input: example.replace("2027-03-02", "0000-01-01")) == CommandResult {
      exit_code: 2,
      stderr: "quote-splitter: line 12: \"quotes[0].delivery_date\": can't be in the year 0\n",
    }
  })
}

test "with any one number all zeros or all nines, a job is refused or gets a plan" {
  digit = each("0", "9")
  var start = 0
  while start < example.size {
    end = example.bytes.skip(start, ascii_set("0123456789"))
    changed = "{example[..start]}{digit.repeat(end - start)}{example[end..]}"
    if end > start { expect_refused_or_planned(changed) }
    start = end + 1
  }
}

fn expect_refused_or_planned(text: Str) {
  entered = input.parse(text) catch _ { return }
  expect report.render(decision.decide(entered, 0)).contains("Total delivered cost")
}

// The search's answer for a job that has only this supplier's quotes.
fn separate_answer(supplier: Str, own: Proposal) -> Search.propose {
  :ok(Proposals { split: own, alone: Map.of_pairs([(Text(supplier), own)]) })
}

// Runs a job for two matching tiles, with made-up answers from the search. Acme has only one.
fn run_answered(
  split: Proposal,
  best_alone: Proposal?,
  best_separately: Proposal? = none,
) -> CommandResult {
  entered = Job {
    materials: [matching("Tile", 2)],
    quotes: [
      quote("Acme", 0, [stocked("Tile", 1, 5, stock: 1)]),
      quote("Best", 0, [offer("Tile", 1, 6)]),
    ],
  }

  var alone = Map<Text, Proposal>()
  if best_alone is some(proposal) { alone["Best"] = proposal }
  Search.propose.answer_next(:ok(Proposals { split, alone }))
  if best_separately is some(own) { Search.propose.answer_next(separate_answer("Best", own)) }
  run_command("-", input: json.encode(entered))
}

fn refusal(flaw: Str) -> CommandResult {
  CommandResult {
    exit_code: 3,
    stderr: "quote-splitter: there's a bug: the search's answer {flaw}\n",
  }
}

test "an answer that overlooks a supplier exits with 3, and prints no orders" with scenarios {
  with_tool(() => {
    from_best = Proposal { choice: [[0], [2]], floor: 12 }
    expect run_answered(Proposal { choice: [[1], [0]], floor: 5 }, from_best)
      == refusal("leaves a match group short that one supplier could cover")
    expect run_answered(from_best, none)
      == refusal("leaves out a supplier who could fill the whole job")
  })
}

test "a provisional plan exits with 4" with scenarios {
  with_tool(() => {
    unfinished = Proposal { choice: [[0], [2]], floor: 11.99 }
    ran = run_answered(unfinished, unfinished, Proposal { choice: [[2]], floor: 11.99 })
    expect ran.exit_code == 4 and ran.stdout.ends_with("might save up to 0.01.\n")
  })
}

test "a separate run's order becomes the plan only if it's cheaper" with scenarios {
  with_tool(() => {
    (first, second) = each((3, 2), (2, 3))
    unfinished = Proposal { choice: [[0], [first]], floor: 11 }
    ran = run_answered(unfinished, unfinished, Proposal { choice: [[second]], floor: 12 })
    expect ran.exit_code == 0
    expect ran.stdout.contains(
      "  Best               12.00             0.00\n\nTotal delivered cost: 12.00\n"
    )
  })
}

test "a separate run's answer is checked like any other" with scenarios {
  with_tool(() => {
    unfinished = Proposal { choice: [[0], [3]], floor: 13 }
    expect run_answered(unfinished, unfinished, Proposal { choice: [], floor: 12 })
      == refusal("doesn't fit the quotes")
    expect run_answered(unfinished, unfinished, Proposal { choice: [[2]], floor: 12 })
      == refusal("costs less than its own floor")
  })
}

// An answer for usual-kept.json in which the search of Brook Supply alone didn't finish.
fn with_brook_unfinished() -> Proposals {
  Proposals {
    split: Proposal { choice: [[0, 10], [9, 0]], floor: 471 },
    alone: Map.of_pairs([
      (Text("Ashby Tiles"), Proposal { choice: [[10, 10], [0, 0]], floor: 480 }),
      (Text("Brook Supply"), Proposal { choice: [[0, 0], [9, 8]], floor: 475 }),
    ]),
  }
}

test "staying makes a plan provisional if an unfinished search might beat its total"
    with scenarios {
  with_tool(() => {
    (within, exit_code) = each(("8.99", 0), ("9", 4))
    Search.propose.answer_next(:ok(with_brook_unfinished()))
    Search.propose.answer_next(separate_answer("Brook Supply", Proposal {
      choice: [[9, 8]],
      floor: 475,
    }))

    ran = run_command(
      "--prefer 'Ashby Tiles' --within {within} -",
      input: case_file("usual-kept.json"),
    )
    expect ran.exit_code == exit_code
    expect ran.stdout.ends_with("might save up to 5.00.\n") == (exit_code == 4)

    // Brook Supply only gets a separate run if it might beat the total that's printed.
    expect Search.propose.calls.size == if exit_code == 4 { 2 } else { 1 }
  })
}

test "the usual supplier isn't kept if a rival's separate run is cheaper" with scenarios {
  var proposals = with_brook_unfinished()
  proposals.alone["Ashby Tiles"] = Proposal { choice: [[11, 10], [0, 0]], floor: 475 }
  with_tool(() => {
    // That's 514.00, against Brook Supply's 499.00. The real search then finds 480.00.
    Search.propose.answer_next(:ok(proposals))
    ran = run_command("--prefer 'Brook Supply' --within 100 -", input: case_file("usual-kept.json"))
    expect ran.exit_code == 0
    expect ran.stdout.contains("\nNot kept with Brook Supply.\nTotal delivered cost: 471.00\n")
  })
}

test "a supplier who isn't kept, but would be at their floor, might qualify" with scenarios {
  doubt = ", but its search didn't finish, and it might qualify"

  // The plan costs 471.00, Ashby Tiles alone 480.00, and Brook Supply's listed order 499.00.
  expected: List<(Money, Money, Str, Int)> = [
    (475, 4, doubt, 0),
    (475, 3.99, "", 0),
    (480, 100, doubt, 0),
    (480.01, 100, "", 0),
    (470, 0, doubt, 4),
  ]

  with_tool(() => {
    for (floor, within, ending, exit_code) in expected {
      var proposals = with_brook_unfinished()
      proposals.split.floor = 470
      proposals.alone["Brook Supply"] = Proposal { choice: [[0, 0], [9, 8]], floor }
      Search.propose.answer_next(:ok(proposals))
      Search.propose.answer_next(separate_answer("Brook Supply", Proposal {
        choice: [[9, 8]],
        floor,
      }))

      ran = run_command(
        "--prefer 'Brook Supply' --within {within} -",
        input: case_file("usual-kept.json"),
      )
      expect ran.exit_code == exit_code
      expect ran.stdout.contains(
        "\nNot kept with Brook Supply{ending}.\nTotal delivered cost: 471.00\n"
      )
    }
  })
}
