// render-usage STUDIO EVENTS [--on DATE]
//
// Exits with 1 for a mistake in either file, with 2 for a wrong option or a file that can't be
// read, and with 3 if output was lost.
import cli
import io
import json
import render_usage { Day, Plan, Studio }
import system
import time
import ./events { BadLog }
import ./report

// Reports the service tier of each show, department and person.
data Options {
  studio: cli.File,        // the policy and the tree of shares at the start, in JSON
  events: cli.FileOrDash,  // the jobs, lending, boosts and changes, in CSV, or - for standard input
  on: time.Date?,          // the day to report on, if not that of the latest event but a change
}

Options is cli.Cli { studio as "STUDIO", events as "EVENTS", on as "--on DATE" }

data BadFile { name: Text, problem: Text }

// `first_uncounted` is the day of the earliest change that comes after the report's.
data Output { report: Text, first_uncounted: Day? }

fn run(options: Options) -> Output {
  plan = io.read(options.studio.path())
  log = io.reader_or_stdin(options.events.path()).read_all()
  agreed = Studio.new(json.decode_strict<Plan>(plan)) catch e {
    fail BadFile { name: options.studio.text(), problem: "{e}" }
  }

  report_on(agreed, log, options.on?.day_number()) catch e {
    fail BadFile { name: options.events.text(), problem: "{e}" }
  }
}

// Whatever this fails with is a mistake in the log.
fn report_on(take agreed: Studio, take log: List<u8>, on: Day?) -> Output {
  history = events.parse(log.utf8() else fail BadLog.not_utf8)
  _ = take log  // It can be large, so it's freed before the events are sorted and played.
  day = on else events.default_report_day(history) else fail BadLog.no_events
  planned = events.changes_after(history, day)
  ledger = events.replay(agreed, history, through: day)
  if on is none { events.check_changes(ledger, planned) }
  Output { report: report.text(ledger), first_uncounted: planned.first()?.day }
}

// Writes one line on standard error.
fn tell(message: Str) { Log.line("render-usage: {system.unquoted_line(message)}") }

fn complain(exit_code: u8, message: Str) -> u8 {
  tell(message)
  exit_code
}

fn main() -> u8 {
  options = cli.read<Options>("render-usage") catch e { return cli.report(e) }
  output = run(options) catch e {
    return match e {
      BadFile(bad) => complain(1, "{bad.name}: {bad.problem}")
      io.Error(unreadable) => complain(2, "{unreadable}")
    }
  }

  io.write_stdout(output.report) catch e { return complain(3, "output was lost: {e}") }
  if output.first_uncounted is some(day) {
    tell("changes from {time.Date.from_day_number(day)} on aren't counted")
  }

  0
}
