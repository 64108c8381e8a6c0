// Runs the command on the jobs in cases/.
import server/scenarios { CommandResult, run_command }
import ./main { with_tool }

const files = embed "cases/"

pub fn case_file(name: Str) -> Text {
  (_, contents) = files.first_where(file => file.0 == name) else panic("there's no such case")
  contents.utf8() else panic("a case is UTF-8")
}

// The report is NAME.txt. The job is NAME.json, unless `job` names another case's.
data Case { name: Text, job: Text? = none, options: Text = "", exit_code: u8 }

const reported: List<Case> = [
  Case { name: "below-minimum", exit_code: 1 },
  Case { name: "earliest-late-quote", exit_code: 1 },
  Case { name: "fractions-of-a-cent", exit_code: 0 },
  Case { name: "free-delivery", exit_code: 0 },
  Case { name: "goods-after-discounts", exit_code: 0 },
  Case { name: "half-a-set", exit_code: 1 },
  Case { name: "late-quote-bought-out", exit_code: 1 },
  Case { name: "member-without-needs", exit_code: 0 },
  Case { name: "minimum-filled", exit_code: 0 },
  Case { name: "mistyped-group", exit_code: 0 },
  Case { name: "needs-out-of-order", exit_code: 1 },
  Case { name: "nothing-to-add", exit_code: 0 },
  Case { name: "one-pack-of-each", exit_code: 1 },
  Case { name: "part-from-dearer-quote", exit_code: 0 },
  Case { name: "plan-is-one-suppliers", options: "--prefer Brook --within 50", exit_code: 0 },
  Case { name: "priced-in-other-units", exit_code: 0 },
  Case { name: "space-between-digits", exit_code: 0 },
  Case { name: "tile-box-or-pallet", exit_code: 0 },
  Case { name: "two-spare-tubs", exit_code: 0 },
  Case {
    name: "usual-a-cent-too-dear",
    job: "usual-kept",
    options: "--prefer 'Ashby Tiles' --within 8.99",
    exit_code: 0,
  },
  Case { name: "usual-already-cheapest", options: "--prefer 'Ashby Tiles'", exit_code: 0 },
  Case { name: "usual-among-many", options: "--prefer Ashby --within 50", exit_code: 0 },
  Case {
    name: "usual-among-many-too-dear",
    job: "usual-among-many",
    options: "--prefer Ashby --within 9.34",
    exit_code: 0,
  },
  Case {
    name: "usual-dearer-than-another",
    options: "--prefer 'Brook Supply' --within 100",
    exit_code: 0,
  },
  Case { name: "usual-kept", options: "--prefer 'Ashby Tiles' --within 9", exit_code: 0 },
  Case { name: "usual-low-stock", options: "--prefer 'Ashby Tiles' --within 1000", exit_code: 0 },
  Case { name: "usual-two-quotes", options: "--prefer 'Ashby Tiles' --within 50", exit_code: 0 },
  Case {
    name: "usual-with-shortage",
    options: "--prefer 'Ashby Tiles' --within 1000",
    exit_code: 1,
  },
  Case { name: "whole-set-too-late", exit_code: 1 },
]

test "each case gets its report and its exit code" with scenarios {
  set_time_limit(120s)
  case = reported[each(0..reported.size)]
  with_tool(() => {
    expect run_command("{case.options} -", input: case_file("{case.job else case.name}.json"))
      == CommandResult { exit_code: case.exit_code, stdout: case_file("{case.name}.txt") }
  })
}

test "every report in cases/ is among the cases" {
  for (file, _) in files {
    name = file.strip_suffix(".txt") else continue
    expect reported.any(case => case.name == name)
  }
}

test "four lengths at one price are settled, for any need near free delivery" with scenarios {
  set_time_limit(120s)
  with_tool(() => {
    for need in 190..=213 {
      ran = run_command("-", input: case_file("four-lengths.json").replace("195", "{need}"))
      expect ran.exit_code == 0
      expect ran.stdout.ends_with("Total delivered cost: 500.55\nThis is the cheapest possible.\n")
    }
  })
}
