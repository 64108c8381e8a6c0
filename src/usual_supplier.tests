// Runs the command with --prefer, and the real search.
import json
import server/scenarios { CommandResult, run_command }
import ./cases { case_file }
import ./input
import ./main { example_report, with_tool }

test "the plan stays as it is with no allowance, or if another supplier alone is cheaper"
    with scenarios {
  with_tool(() => {
    for (usual, within) in [("Ashby Tiles", ""), ("Brook Supply", "--within 1000")] {
      expect run_command("job.json --prefer '{usual}' {within}") == CommandResult {
        stdout: example_report.replace(
          "Total delivered",
          "Not kept with {usual}.\nTotal delivered",
        ),
      }
    }
  })
}

test "the usual supplier is kept for an order that reaches free delivery to the cent"
    with scenarios {
  set_time_limit(120s)
  with_tool(() => {
    ran = run_command(
      "--prefer Ashby --within 9 -",
      input: case_file("a-cent-from-free-delivery.json"),
    )
    expect ran.exit_code == 0
    expect ran.stdout.contains("\nKept with Ashby, for 9.00 more.\nTotal delivered cost: 500.00\n")
  })
}

test "a supplier isn't kept when the plan is another's complete order, a cent cheaper"
    with scenarios {
  set_time_limit(120s)
  var entered = input.parse(case_file("a-cent-from-free-delivery.json"))
  entered.quotes[1].offers.push(copy entered.quotes[2].offers[0])
  entered.quotes[1].delivery_charge = 85.01
  with_tool(() => {
    ran = run_command("--prefer Brook --within 1 -", input: json.encode(entered))
    expect ran.exit_code == 0
    expect ran.stdout.ends_with("""
        Ashby             500.00             0.00
        Brook             500.01             0.01

      Not kept with Brook.
      Total delivered cost: 500.00
      This is the cheapest possible.

      """)
  })
}

test "a higher work limit is still advised if it would be without --prefer" with scenarios {
  with_tool(() => {
    ran = run_command("job.json --work-limit 0 --prefer 'Ashby Tiles' --within 201")
    expect ran.exit_code == 0
    expect ran.stdout.ends_with("""
      Kept with Ashby Tiles, for 201.00 more.
      Total delivered cost: 3,524.24
      This is at most 445.33 above the cheapest possible, which is no less than 3,078.91.
      A higher --work-limit may narrow that gap.

      """)
  })
}
