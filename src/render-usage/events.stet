// Reads a CSV log of jobs, lending and boosts, and plays it into a Ledger.
import csv
import render_usage { Day, Ledger, Outcome, Refusal, Studio, Units }
import time

pub data Event { line: Size, day: Day, who: Text, units: Units, action: Action }
pub type Action = boost(deadline: Day) | lent | job(Outcome)

pub type BadEvent =
  | header_missing
  | deadline_missing(line: Size)
  | deadline_unexpected(line: Size)
  | refused(line: Size, refusal: Refusal)

BadEvent is Shown {
  fn text(self) -> LogLine {
    match self {
      :header_missing => "the first line has to name the columns date, event, who and units"
      :deadline_missing(line) => "line {line}: a boost needs a deadline"
      :deadline_unexpected(line) => "line {line}: only a boost has a deadline"
      :refused(line, refusal) => "line {line}: {refusal}"
    }
  }
}

type Kind = job | killed | lent | boost
data Row { date: time.Date, event: Kind, who: Text, units: Units, deadline: time.Date? }
Row is csv.Csv

pub fn parse(text: Str) -> List<Event> {
  var reader = csv.named_reader(text, ','), events = List<Event>()
  if not ["date", "event", "who", "units"].all(name => reader.names.has(name)) {
    fail BadEvent.header_missing
  }

  while reader.next() {
    row = reader.decode<Row>(csv.RecordOptions { allow_missing: ["deadline"] })
    line = reader.line
    action = action_of(row, line)
    events.push(Event { line, day: row.date.day_number(), who: row.who, units: row.units, action })
  }

  events
}

// The ledger at the end of this day. Later events are left out.
pub fn replay(take studio: Studio, take events: List<Event>, through: Day) -> Ledger {
  events.retain(event => event.day <= through)
  events.sort_by(event => (event.day, event.action.turn()))
  var played = Ledger.new(studio, events.first()?.day else through)
  for event in events {
    played.advance(event.day - played.today)
    apply(edit played, event) catch refusal { fail BadEvent.refused(event.line, refusal) }
  }

  played.advance(through - played.today)
  played
}

fn action_of(row: Row, line: Size) -> Action {
  if row.event != :boost and row.deadline is not none { fail BadEvent.deadline_unexpected(line) }
  match row.event {
    :job => :job(:finished)
    :killed => :job(:killed_by_owner)
    :lent => :lent
    :boost => :boost((row.deadline else fail BadEvent.deadline_missing(line)).day_number())
  }
}

// A day's boosts and lending count toward that day's jobs, wherever the log lists them.
fn Action.turn(self) -> Int {
  match self {
    :boost(_) | :lent => 0
    :job(_) => 1
  }
}

fn apply(edit played: Ledger, event: Event) {
  match event.action {
    :boost(deadline) => played.grant_boost(event.who, event.units, deadline)
    :lent => played.record_lending(event.who, event.units)
    :job(outcome) => played.record_job(event.who, event.units, outcome)
  }
}
