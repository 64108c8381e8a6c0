// Runs the command with made-up answers from the search, which are wrong or were cut short.
import json
import server/scenarios { CommandResult, run_command }
import ./answers { answer, found, only_from }
import ./cases { case_file }
import ./job { Job, Money }
import ./main { with_tool }
import ./samples { matching, offer, quote, stocked }
import ./search { Proposal, Proposals, Search }

// Runs a job for two matching tiles. Acme has only one.
fn run_two_tiles() -> CommandResult {
  entered = Job {
    materials: [matching("Tile", 2)],
    quotes: [
      quote("Acme", 0, [stocked("Tile", 1, 5, stock: 1)]),
      quote("Best", 0, [offer("Tile", 1, 6)]),
    ],
  }

  run_command("-", input: json.encode(entered))
}

// Best's first search gives `first`, and their separate run gives `second`.
fn run_best_twice(first: Proposal, second: Proposal) -> CommandResult {
  answers.queue([only_from("Best", first), only_from("Best", second)])
  run_two_tiles()
}

fn refusal(flaw: Str) -> CommandResult {
  CommandResult {
    exit_code: 3,
    stderr: "quote-splitter: there's a bug: the search's answer {flaw}\n",
  }
}

test "an answer that overlooks a supplier exits with 3, and prints no orders" with scenarios {
  with_tool(() => {
    from_best = found([[0], [2]], floor: 12)
    answers.queue([answer(found([[1], [0]], floor: 5), [("Best", from_best)])])
    expect run_two_tiles() == refusal("leaves a match group short that one supplier could cover")

    answers.queue([answer(from_best, [])])
    expect run_two_tiles() == refusal("leaves out a supplier who could fill the whole job")
  })
}

test "a provisional plan exits with 4" with scenarios {
  with_tool(() => {
    ran = run_best_twice(found([[0], [2]], floor: 11.99), found([[2]], floor: 11.99))
    expect ran.exit_code == 4 and ran.stdout.ends_with("might save up to 0.01.\n")
  })
}

test "a separate run's order becomes the plan only if it's cheaper" with scenarios {
  with_tool(() => {
    (first, second) = each((3, 2), (2, 3))
    ran = run_best_twice(found([[0], [first]], floor: 11), found([[second]], floor: 12))
    expect ran.exit_code == 0
    expect ran.stdout.contains(
      "  Best               12.00             0.00\n\nTotal delivered cost: 12.00\n"
    )
  })
}

test "a separate run's answer is checked like any other" with scenarios {
  with_tool(() => {
    unfinished = found([[0], [3]], floor: 13)
    expect run_best_twice(unfinished, found([], floor: 12)) == refusal("doesn't fit the quotes")
    expect run_best_twice(unfinished, found([[2]], floor: 12))
      == refusal("costs less than its own floor")
  })
}

fn run_usual(supplier: Str, within: Money) -> CommandResult {
  run_command("--prefer '{supplier}' --within {within} -", input: case_file("usual-kept.json"))
}

// For usual-kept.json. The plan costs 471.00, Ashby Tiles alone 480.00, and Brook Supply's order
// 499.00, though their search didn't finish.
fn brook_unfinished(brook_floor: Money, split_floor: Money = 471) -> Proposals {
  answer(found([[0, 10], [9, 0]], split_floor), [
    ("Ashby Tiles", found([[10, 10], [0, 0]], floor: 480)),
    ("Brook Supply", found([[0, 0], [9, 8]], brook_floor)),
  ])
}

fn brook_still_unfinished(floor: Money) -> Proposals {
  only_from("Brook Supply", found([[9, 8]], floor))
}

test "staying makes a plan provisional if an unfinished search might beat its total"
    with scenarios {
  with_tool(() => {
    (within, exit_code) = each((Money.units(8_99), 0), (Money(9), 4))
    answers.queue([brook_unfinished(475), brook_still_unfinished(475)])
    ran = run_usual("Ashby Tiles", within)
    expect ran.exit_code == exit_code
    expect ran.stdout.ends_with("might save up to 5.00.\n") == (exit_code == 4)

    // Brook Supply only gets a separate run if it might beat the total that's printed.
    expect Search.propose.calls.size == if exit_code == 4 { 2 } else { 1 }
  })
}

test "the usual supplier isn't kept if a rival's separate run is cheaper" with scenarios {
  var proposals = brook_unfinished(475)
  proposals.alone["Ashby Tiles"] = found([[11, 10], [0, 0]], floor: 475)
  with_tool(() => {
    // That's 514.00, against Brook Supply's 499.00. The real search then finds 480.00.
    answers.queue([proposals])
    ran = run_usual("Brook Supply", 100)
    expect ran.exit_code == 0
    expect ran.stdout.contains("\nNot kept with Brook Supply.\nTotal delivered cost: 471.00\n")
  })
}

test "a supplier who isn't kept, but would be at their floor, might qualify" with scenarios {
  doubt = ", but its search didn't finish, and it might qualify"
  expected: List<(Money, Money, Str, Int)> = [
    (475, 4, doubt, 0),
    (475, 3.99, "", 0),
    (480, 100, doubt, 0),
    (480.01, 100, "", 0),
    (470, 0, doubt, 4),
  ]

  with_tool(() => {
    for (floor, within, ending, exit_code) in expected {
      answers.queue([brook_unfinished(floor, split_floor: 470), brook_still_unfinished(floor)])
      ran = run_usual("Brook Supply", within)
      expect ran.exit_code == exit_code
      expect ran.stdout.contains(
        "\nNot kept with Brook Supply{ending}.\nTotal delivered cost: 471.00\n"
      )
    }
  })
}
