// Runs the command with made-up answers from the search, which are wrong or were cut short.
import json
import server/scenarios { CommandResult, run_command }
import ./cases { case_file }
import ./job { Job, Money }
import ./main { with_tool }
import ./samples { matching, offer, quote, stocked }
import ./search { Proposal, Proposals, Search }

// The search's answer for a job that has only this supplier's quotes.
fn separate_answer(supplier: Str, own: Proposal) -> Search.propose {
  :ok(Proposals { split: own, alone: Map.of_pairs([(Text(supplier), own)]) })
}

// Runs a job for two matching tiles, with made-up answers from the search. Acme has only one.
fn run_answered(
  split: Proposal,
  best_alone: Proposal?,
  best_separately: Proposal? = none,
) -> CommandResult {
  entered = Job {
    materials: [matching("Tile", 2)],
    quotes: [
      quote("Acme", 0, [stocked("Tile", 1, 5, stock: 1)]),
      quote("Best", 0, [offer("Tile", 1, 6)]),
    ],
  }

  var alone = Map<Text, Proposal>()
  if best_alone is some(proposal) { alone["Best"] = proposal }
  Search.propose.answer_next(:ok(Proposals { split, alone }))
  if best_separately is some(own) { Search.propose.answer_next(separate_answer("Best", own)) }
  run_command("-", input: json.encode(entered))
}

fn refusal(flaw: Str) -> CommandResult {
  CommandResult {
    exit_code: 3,
    stderr: "quote-splitter: there's a bug: the search's answer {flaw}\n",
  }
}

test "an answer that overlooks a supplier exits with 3, and prints no orders" with scenarios {
  with_tool(() => {
    from_best = Proposal { choice: [[0], [2]], floor: 12 }
    expect run_answered(Proposal { choice: [[1], [0]], floor: 5 }, from_best)
      == refusal("leaves a match group short that one supplier could cover")
    expect run_answered(from_best, none)
      == refusal("leaves out a supplier who could fill the whole job")
  })
}

test "a provisional plan exits with 4" with scenarios {
  with_tool(() => {
    unfinished = Proposal { choice: [[0], [2]], floor: 11.99 }
    ran = run_answered(unfinished, unfinished, Proposal { choice: [[2]], floor: 11.99 })
    expect ran.exit_code == 4 and ran.stdout.ends_with("might save up to 0.01.\n")
  })
}

test "a separate run's order becomes the plan only if it's cheaper" with scenarios {
  with_tool(() => {
    (first, second) = each((3, 2), (2, 3))
    unfinished = Proposal { choice: [[0], [first]], floor: 11 }
    ran = run_answered(unfinished, unfinished, Proposal { choice: [[second]], floor: 12 })
    expect ran.exit_code == 0
    expect ran.stdout.contains(
      "  Best               12.00             0.00\n\nTotal delivered cost: 12.00\n"
    )
  })
}

test "a separate run's answer is checked like any other" with scenarios {
  with_tool(() => {
    unfinished = Proposal { choice: [[0], [3]], floor: 13 }
    expect run_answered(unfinished, unfinished, Proposal { choice: [], floor: 12 })
      == refusal("doesn't fit the quotes")
    expect run_answered(unfinished, unfinished, Proposal { choice: [[2]], floor: 12 })
      == refusal("costs less than its own floor")
  })
}

// An answer for usual-kept.json in which the search of Brook Supply alone didn't finish.
fn with_brook_unfinished() -> Proposals {
  Proposals {
    split: Proposal { choice: [[0, 10], [9, 0]], floor: 471 },
    alone: Map.of_pairs([
      (Text("Ashby Tiles"), Proposal { choice: [[10, 10], [0, 0]], floor: 480 }),
      (Text("Brook Supply"), Proposal { choice: [[0, 0], [9, 8]], floor: 475 }),
    ]),
  }
}

test "staying makes a plan provisional if an unfinished search might beat its total"
    with scenarios {
  with_tool(() => {
    (within, exit_code) = each(("8.99", 0), ("9", 4))
    Search.propose.answer_next(:ok(with_brook_unfinished()))
    Search.propose.answer_next(separate_answer("Brook Supply", Proposal {
      choice: [[9, 8]],
      floor: 475,
    }))

    ran = run_command(
      "--prefer 'Ashby Tiles' --within {within} -",
      input: case_file("usual-kept.json"),
    )
    expect ran.exit_code == exit_code
    expect ran.stdout.ends_with("might save up to 5.00.\n") == (exit_code == 4)

    // Brook Supply only gets a separate run if it might beat the total that's printed.
    expect Search.propose.calls.size == if exit_code == 4 { 2 } else { 1 }
  })
}

test "the usual supplier isn't kept if a rival's separate run is cheaper" with scenarios {
  var proposals = with_brook_unfinished()
  proposals.alone["Ashby Tiles"] = Proposal { choice: [[11, 10], [0, 0]], floor: 475 }
  with_tool(() => {
    // That's 514.00, against Brook Supply's 499.00. The real search then finds 480.00.
    Search.propose.answer_next(:ok(proposals))
    ran = run_command("--prefer 'Brook Supply' --within 100 -", input: case_file("usual-kept.json"))
    expect ran.exit_code == 0
    expect ran.stdout.contains("\nNot kept with Brook Supply.\nTotal delivered cost: 471.00\n")
  })
}

test "a supplier who isn't kept, but would be at their floor, might qualify" with scenarios {
  doubt = ", but its search didn't finish, and it might qualify"

  // The plan costs 471.00, Ashby Tiles alone 480.00, and Brook Supply's listed order 499.00.
  expected: List<(Money, Money, Str, Int)> = [
    (475, 4, doubt, 0),
    (475, 3.99, "", 0),
    (480, 100, doubt, 0),
    (480.01, 100, "", 0),
    (470, 0, doubt, 4),
  ]

  with_tool(() => {
    for (floor, within, ending, exit_code) in expected {
      var proposals = with_brook_unfinished()
      proposals.split.floor = 470
      proposals.alone["Brook Supply"] = Proposal { choice: [[0, 0], [9, 8]], floor }
      Search.propose.answer_next(:ok(proposals))
      Search.propose.answer_next(separate_answer("Brook Supply", Proposal {
        choice: [[9, 8]],
        floor,
      }))

      ran = run_command(
        "--prefer 'Brook Supply' --within {within} -",
        input: case_file("usual-kept.json"),
      )
      expect ran.exit_code == exit_code
      expect ran.stdout.contains(
        "\nNot kept with Brook Supply{ending}.\nTotal delivered cost: 471.00\n"
      )
    }
  })
}
