// Runs the command on random jobs, and compares every printed line with the audit's.
import json
import server/scenarios { CommandResult, run_command }
import ./audit
import ./job { Job, Money }
import ./main { with_tool }
import ./model

test "every printed figure agrees with the model's" (seed: u64) with scenarios {
  expect_reworked(model.random_job(seed))
}

test "with terms, every printed figure agrees with the model's" (seed: u64) with scenarios {
  expect_reworked(model.random_job_with_terms(seed))
}

fn expect_reworked(entered: Job) {
  with_tool(() => {
    ran = run_command("-", input: json.encode(entered))
    printed = unpadded(ran.stdout)
    best = model.best_order(entered)
    expected = audit.rework(entered, printed, Money.units(best.cents))
    expect printed == expected.lines
    expect expected.outcome == best
    expect ran.exit_code == if expected.outcome.short == 0 { 0 } else { 1 }
  })
}

fn unpadded(text: Str) -> List<Text> {
  text.lines().filter(line => not line.is_blank()).map(line => line.words().list().join(" "))
}

test "with --prefer, every printed figure agrees with the model's" (seed: u64, has_terms: Bool)
    with scenarios {
  entered = if has_terms { model.random_job_with_terms(seed) } else { model.random_job(seed) }
  with_tool(() => {
    plain = run_command("-", input: json.encode(entered))
    for usual in entered.suppliers() {
      if model.cost_of_staying(usual, entered) is some(extra) {
        expect_kept(entered, usual, extra)
        if extra > 0 { expect_not_kept(entered, usual, extra - 0.01, plain) }
      } else {
        expect_not_kept(entered, usual, 1_000_000_000, plain)
      }
    }
  })
}

fn expect_kept(entered: Job, usual: Str, extra: Money) {
  ran = run_command("--prefer {usual} --within {extra} -", input: json.encode(entered))
  printed = unpadded(ran.stdout)
  expect ran.exit_code == 0
  expect printed.all(line => not line.starts_with("Purchase order") or line.contains(": {usual},"))

  cheapest = Money.units(model.best_order(entered).cents)
  expected = audit.rework(entered, printed, cheapest, kept: usual)
  expect expected.outcome == model.Outcome { short: 0, cents: (cheapest + extra).units }
  expect printed == expected.lines
}

fn expect_not_kept(entered: Job, usual: Str, allowance: Money, plain: CommandResult) {
  stdout = plain.stdout.replace("Total delivered", "Not kept with {usual}.\nTotal delivered")
  expect run_command("--prefer {usual} --within {allowance} -", input: json.encode(entered))
    == CommandResult { ..plain, stdout }
}
