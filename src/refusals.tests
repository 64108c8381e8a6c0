// Runs the command on jobs and options that it has to refuse.
import server/scenarios { CommandResult, run_command }
import ./cases { case_file }
import ./input
import ./main { example, with_tool }
import ./report
import ./request { Request }

test "bad input exits with 2, and prints no orders" with scenarios {
  with_tool(() => {
    expect run_command("x")
      == CommandResult { exit_code: 2, stderr: "quote-splitter: \"x\": no such file or folder\n" }
    expect run_command("-", input: example.replace(`"lb"`, `"l"`)) == CommandResult {
      exit_code: 2,
      stderr: "quote-splitter: Brook Supply, bag of Adhesive: l can't be converted to kg\n",
    }

    expect run_command("job.json --work-limit -1").exit_code == 2
  })
}

const grout =
  `{"name": "Grout", "unit": "kg", "needs": [{"quantity": 12, "deadline": "2027-03-08"}]}`

const grout_job = `{"materials": [`
  + grout
  + `], "quotes": [{"supplier": "Ashby", "delivery_date": "2027-03-02", "delivery_charge": 20, `
  + `"offers": [{"material": "Grout", "pack": "tub", "size": 5, "unit": "kg", "price": 11}]}]}`

test "an unknown field, a wrong unit, a dearer discount or a repeated material is refused"
    with scenarios {
  (piece, replacement, message) = each(
    (`11}`, `11, "stock": 2}`, "isn't allowed here. Did you mean stock_packs?"),
    (`"kg", "price"`, `"l", "price"`, "Ashby, tub of Grout: l can't be converted to kg"),
    (
      `11}`,
      `11, "discounts": [{"at_least": 10, "price": 11.01}]}`,
      "Ashby, tub of Grout: the discount for at least 10 raises the price",
    ),
    (grout, "{grout}, {grout}", "Grout is listed twice"),
  )

  with_tool(() => {
    ran = run_command("-", input: grout_job.replace(piece, replacement))
    expect ran.exit_code == 2 and ran.stdout == "" and ran.stderr.ends_with(" {message}\n")
  })
}

test "a usual supplier with no quote is refused, by name" with scenarios {
  with_tool(() => {
    for name in ["Ashbey", "Ashby", "ashby tiles", "Ashby Tiles ", ""] {
      expect run_command("--prefer '{name}' --within 20 -", input: case_file("usual-kept.json"))
        == CommandResult {
          exit_code: 2,
          stderr: "quote-splitter: --prefer: the job has no quote from \"{name}\"\n",
        }
    }
  })
}

test "--within is refused without --prefer, even if it's 0" with scenarios {
  with_tool(() => {
    ran = run_command("--within {each(20, 0)} -", input: case_file("usual-kept.json"))
    expect ran.exit_code == 2
      and ran.stdout == ""
      and ran.stderr.contains("--within needs --prefer")
  })
}

test "--within has a delivery charge's limits" with scenarios {
  with_tool(() => {
    for amount in ["-0.01", "1000000000.01", "9.001", "99999999999999999999", "nine", "9,00", ""] {
      ran = run_command("job.json --prefer 'Ashby Tiles' --within '{amount}'")
      expect ran.exit_code == 2 and ran.stdout == "" and ran.stderr.contains("--within")
    }

    expect run_command("job.json --prefer 'Ashby Tiles' --within 1000000000").stdout
      .contains("\nKept with Ashby Tiles, for 271.50 more.\nTotal delivered cost: 3,524.24\n")
  })
}

test "a delivery discount that raises the charge is refused, naming the supplier" with scenarios {
  with_tool(() => {
    expect run_command("-", input: case_file("discount-raises-charge.json")) == CommandResult {
      exit_code: 2,
      stderr: "quote-splitter: Ashby, delivery on 2027-03-02: "
        + "the discount for at least 500 raises the charge\n",
    }
  })
}

test "names that differ by a missing space are refused, naming both" with scenarios {
  (file, message) = each(
    ("group-missing-a-space.json", `"Room 1" is also spelled "Room1"`),
    ("supplier-missing-a-space.json", `"Ashby Tiles" is also spelled "AshbyTiles"`),
  )

  with_tool(() => {
    expect run_command("-", input: case_file(file))
      == CommandResult { exit_code: 2, stderr: "quote-splitter: {message}\n" }
  })
}

test "a date in the year 0 is refused, with its line" with scenarios {
  with_tool(() => {
    expect run_command("-", input: example.replace("2027-03-02", "0000-01-01")) == CommandResult {
      exit_code: 2,
      stderr: "quote-splitter: line 12: \"quotes[0].delivery_date\": can't be in the year 0\n",
    }
  })
}

test "with any one number all zeros or all nines, a job is refused or gets a plan" {
  digit = each("0", "9")
  var start = 0
  while start < example.size {
    end = example.bytes.skip(start, ascii_set("0123456789"))
    changed = "{example[..start]}{digit.repeat(end - start)}{example[end..]}"
    if end > start { expect_refused_or_planned(changed) }
    start = end + 1
  }
}

fn expect_refused_or_planned(text: Str) {
  entered = input.parse(text) catch _ { return }
  expect report.render(Request(entered, 0).decide()).contains("Total delivered cost")
}
