// The two studios that the command's tests use, and ways to run it and to read its answer.
import server/scenarios { CommandResult, run_command }
import ../main { with_files }

pub const header = "date,event,who,units,deadline\n"

pub const example_studio: Str = embed "../../../example/studio.json"
pub const example_events: Str = embed "../../../example/events.csv"
pub const example_report: Str = embed "../../../example/report.txt"

pub fn with_example(scene: fn()) {
  with_files([("studio", example_studio), ("log", example_events)], scene)
}

// Ann's and Bo's allowances start at 1,000, and all the others at 2,000.
pub const two_shows = `{"policy": {"nightly_capacity": 400}, "shows": [`
  + `{"name": "aurora", "share": 1, "departments": [{"name": "fx", "share": 1, "people": [`
  + `{"name": "ann", "share": 1}, {"name": "bo", "share": 1}]}]},`
  + `{"name": "brine", "share": 1, "departments": [{"name": "comp", "share": 1, "people": [`
  + `{"name": "cy", "share": 1}]}]}]}`

pub fn with_two_shows(scene: fn()) { with_files([("studio", two_shows)], scene) }

// Each event starts with its day of January 2027, and `on` is a month and a day.
pub fn run_two_shows(events: [Text], on: Str? = none) -> CommandResult {
  log = header + events.map(event => "2027-01-{event}\n").join("")
  run_command("studio -" + (on.map(day => " --on 2027-{day}") else ""), input: log)
}

// The words of the report's row for the show aurora.
pub fn aurora_row(arguments: Str, input: Str = "") -> Text {
  run_command(arguments, input: input).stdout.lines()[3].words().list().join(" ")
}

// The report's rows, whose columns are who, tier, usage, credit, allowance, owed and recovers.
pub fn rows_of(found: CommandResult) -> List<Text> {
  found.stdout.lines()[3..].map(line => line.words().list().join(" "))
}

pub fn rows_on(on: Str, events: [Text]) -> List<Text> { rows_of(run_two_shows(events, on)) }

pub fn refusal(exit_code: u8, message: Str) -> CommandResult {
  CommandResult { exit_code, stderr: "render-usage: {message}\n" }
}

pub fn warning(from: Str) -> Text { "render-usage: changes from {from} on aren't counted\n" }
