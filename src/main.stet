// quote-splitter [--work-limit STEPS] [--prefer SUPPLIER [--within AMOUNT]] JOB
import cli
import io
import system
import ./decision { Decision }
import ./input
import ./job { Charge, Job }
import ./plan
import ./preference { Preference, Stay }
import ./pricing
import ./report
import ./request { Request }
import ./search { Steps }

// Divides an order of building materials among suppliers' quotes, to reduce its delivered cost.
data Options {
  job: cli.FileOrDash,  // a JSON file of materials and quotes, or - for standard input
  work_limit: Steps = 5_000_000,  // how many steps to spend searching for splits
  prefer: Text?,  // your usual supplier, exactly as the job spells it
  within: Charge?,  // the most extra that you'll pay to stay with them, or 0 if left out
} where within is none or prefer is not none, "--within needs --prefer"

Options is cli.Cli {
  job as "JOB",
  work_limit as "--work-limit STEPS",
  prefer as "--prefer SUPPLIER",
  within as "--within AMOUNT"
}

table Exit    | code: u8 {
  covered     | 0
  short       | 1
  bad_input   | 2
  no_plan     | 3
  provisional | 4
}

fn stop(exit: Exit, message: Str) -> u8 {
  io.report(exit.code, "quote-splitter: {system.unquoted_line(message)}")
}

fn stop_for_bug(flaw: Str) -> u8 { stop(:no_plan, "there's a bug: the search's answer {flaw}") }

fn decide_as_asked(take entered: Job, options: Options) -> (Decision, Stay?) {
  asked = Request(entered, options.work_limit)
  plain = asked.decide()
  supplier = options.prefer else return (plain, none)
  (decided, stay) = asked.prefer(plain, Preference { supplier, allowance: options.within else 0 })
  (decided, stay)
}

// Apart from --help, all that's printed is the report of a Decision for the job that was read.
claim before io.write_stdout(text) {
  any input.parse(_) returned entered {
    any report.render(decided, _) returned rendered {
      decided.chosen.entered == entered and text == rendered.bytes
    }
  }
}

// The extra is exactly what --prefer added to the total, and is never more than --within allows.
// Nothing else changes the decision before it's reported.
claim before report.render(shown, stay) {
  any cli.read<Options> returned options {
    any Request.decide(asked) returned plain {
      asked.work_limit == options.work_limit
        and if options.prefer is some(supplier) {
          stay is some(outcome)
            and outcome.supplier == supplier
            and outcome.extra == shown.chosen.total - plain.chosen.total
            and 0 <= outcome.extra <= (options.within else 0)
            and any Preference.apply(wanted, searched) returned applied {
              wanted == Preference { supplier, allowance: options.within else 0 }
                and identical(searched.chosen, plain.chosen)
                and identical((shown, outcome), applied)
            }
        } else {
          stay is none and identical(shown, plain)
        }
    }
  }
}

// --prefer never costs more than a single supplier's complete order that would be shown without it,
// whether that's in the list or is the plan itself.
claim before report.render(shown, _) {
  any Request.decide returned plain {
    every single in plain.alone {
      shown.chosen.total <= single.order.total
        and if plain.chosen.is_complete_from(single.supplier) {
          shown.chosen.total <= plain.chosen.total
        }
    }
  }
}

// The usual supplier, and any who might beat the plan that's printed, has a finished search or has
// had a separate run.
claim before report.render(shown, stay) {
  request.has_needed_runs(shown.alone, shown.chosen.total, stay?.supplier)
}

claim never uses Stdout except [io.write_stdout, cli.read, cli.report]

fn main() -> u8 {
  // A script may place the orders on a 0, so then they're printed, complete and not provisional.
  claim if result == 0 {
    after input.parse(_) returned _ {
      io.write_stdout returned _ and any report.render(decided, _) returned _ {
        (every balance in decided.chosen.balances { balance.shortages.is_empty() })
          and every single in decided.alone { decided.chosen.total <= single.floor }
      }
    }
  }

  claim if result == 0 { input.parse never failed }

  // Once the command line is accepted, there's no 0 without a job.
  claim if result == 0 {
    after cli.read returned _ { input.parse returned _ }
  }

  options = cli.read<Options>("quote-splitter") catch e { return cli.report(e) }
  bytes = io.reader_or_stdin(options.job.path()).read_all() catch e {
    return stop(:bad_input, "{e}")
  }

  entered = input.parse(bytes) catch e { return stop(:bad_input, e.message) }
  if options.prefer is some(supplier)
      and not entered.quotes.any(quote => quote.supplier == supplier) {
    return stop(:bad_input, "--prefer: the job has no quote from \"{supplier}\"")
  }

  (decided, stay) = decide_as_asked(entered, options) catch e {
    return match e {
      pricing.OrderTooLarge(_) =>
        stop(:bad_input, "an order is too large to add up, so check the units and prices")
      plan.Flaw(flaw) => stop_for_bug(flaw.description)
      decision.Flaw(flaw) => stop_for_bug(flaw.description)
      NoAnswer(_) => stop(:no_plan, "the search ended without an answer")
    }
  }

  io.write_stdout(report.render(decided, stay)) catch e {
    return stop(:no_plan, "the output is incomplete: {e}")
  }

  if not decided.unsettled().is_empty() { return Exit.provisional.code }
  if decided.chosen.is_complete() { Exit.covered.code } else { Exit.short.code }
}
