// Reads a CSV log of jobs, lending, boosts, extensions and changes, and plays it into a Ledger.
import csv
import render_usage { Capacity, Day, Ledger, Outcome, Refusal, Share, Studio, Units, max_capacity }
import time

pub data Event { line: Size, day: Day, who: Text, action: Action }

pub type Action =
  | share(Share)
  | join(Share)
  | leave
  | capacity(Capacity)
  | boost(units: Units, deadline: Day)
  | extend(deadline: Day)
  | lent(Units)
  | job(Units, Outcome)

pub type BadEvent =
  | header_missing
  | deadline_missing(line: Size)
  | deadline_unexpected(line: Size)
  | who_missing(line: Size)
  | who_unexpected(line: Size)
  | units_missing(line: Size)
  | units_unexpected(line: Size)
  | new_deadline_missing(line: Size)
  | holder_missing(line: Size)
  | units_in_extension(line: Size)
  | share_too_large(line: Size)
  | capacity_too_large(line: Size)
  | refused(line: Size, refusal: Refusal)

BadEvent is Shown {
  fn text(self) -> LogLine {
    match self {
      :header_missing => "the first line has to name the columns date, event, who and units"
      :deadline_missing(line) => "line {line}: a boost needs a deadline"
      :deadline_unexpected(line) => "line {line}: only a boost or an extension has a deadline"
      :who_missing(line) => "line {line}: a share, a join or a leave needs a who"
      :who_unexpected(line) => "line {line}: a capacity has no who"
      :units_missing(line) => "line {line}: every event but a leave or an extension needs units"
      :units_unexpected(line) => "line {line}: a leave has no units"
      :new_deadline_missing(line) => "line {line}: an extension needs a deadline"
      :holder_missing(line) => "line {line}: an extension needs a who"
      :units_in_extension(line) => "line {line}: an extension has no units"
      :share_too_large(line) => "line {line}: a share can be at most {Share.max_value()}"
      :capacity_too_large(line) => "line {line}: a capacity can be at most {max_capacity}"
      :refused(line, refusal) => "line {line}: {refusal}"
    }
  }
}

type Kind = job | killed | lent | boost | extend | share | join | leave | capacity
data Row { date: time.Date, event: Kind, who: Text, units: Units?, deadline: time.Date? }
Row is csv.Csv

pub fn parse(text: Str) -> List<Event> {
  renamed = with_other_columns_numbered(text)
  var reader = csv.named_reader(renamed else text, ','), events = List<Event>()
  if not ["date", "event", "who", "units"].all(name => reader.names.has(name)) {
    fail BadEvent.header_missing
  }

  while reader.next() {
    row = reader.decode<Row>(csv.RecordOptions { allow_missing: ["deadline"] })
    line = reader.line
    action = action_of(row, line)
    events.push(Event { line, day: row.date.day_number(), who: row.who, action })
  }

  events
}

// The day of the latest event that isn't a change, since a change may only be planned. If there's
// nothing else, it's that of the latest change.
pub fn latest_day(events: [Event]) -> Day? {
  events.filter_map(event => if event.action.is_change() { none } else { some(event.day) }).max()
    else events.map(event => event.day).max()
}

// The changes for later days, in the order in which they would be made.
pub fn changes_after(events: [Event], day: Day) -> List<Event> {
  var changes = events.filter(event => event.day > day and event.action.is_change())
  changes.sort_by_int(event => event.day)
  changes
}

// Fails if one of these changes would be refused. That depends on the studio alone, so they're
// tried on an empty ledger.
pub fn check_changes(played: Ledger, changes: [Event]) {
  if changes.is_empty() { return }
  var trial = Ledger.new(played.studio, played.today)
  for change in changes { apply(edit trial, change) }
}

// The ledger at the end of this day. Later events are left out.
pub fn replay(take studio: Studio, take events: List<Event>, through: Day) -> Ledger {
  events.retain(event => event.day <= through)
  events.sort_by_int(event => event.day * turns_per_day + event.action.turn())
  var played = Ledger.new(studio, events.first()?.day else through)
  for event in events {
    played.advance(event.day - played.today)
    apply(edit played, event)
  }

  played.advance(through - played.today)
  played
}

// The reader refuses a repeated name, unless it's empty. So if the header has one, this puts each
// ignored column's number in front of its name, which leaves every line where it was.
fn with_other_columns_numbered(text: Str) -> Text? {
  var header = csv.reader(text, ',')
  if not header.next() { return none }
  names = header.row.filter(name => not name.is_empty())
  if Set.of(names).size == names.size { return none }

  wanted = csv.column_names<Row>()
  var changes = List<csv.Change>()
  for column, name in header.row {
    if not wanted.has(name) {
      changes.push(:set(header.row_number, column, "{column} {name}"))
    }
  }

  csv.with_changes(text, csv.Writer.for_programs(','), changes)
}

fn action_of(row: Row, line: Size) -> Action {
  if row.event is not :boost | :extend and row.deadline is not none {
    fail BadEvent.deadline_unexpected(line)
  }

  if row.event is :share | :join | :leave and row.who.is_empty() { fail BadEvent.who_missing(line) }
  if row.event == :capacity and not row.who.is_empty() { fail BadEvent.who_unexpected(line) }
  if row.event == :leave and row.units is not none { fail BadEvent.units_unexpected(line) }
  match row.event {
    :job => :job(units_of(row, line), :finished)
    :killed => :job(units_of(row, line), :killed_by_owner)
    :lent => :lent(units_of(row, line))
    :boost => :boost(
      units_of(row, line),
      (row.deadline else fail BadEvent.deadline_missing(line)).day_number(),
    )
    :extend => extension_of(row, line)
    :share => :share(share_of(row, line))
    :join => :join(share_of(row, line))
    :leave => :leave
    :capacity =>
      :capacity(Capacity.of(units_of(row, line)) else fail BadEvent.capacity_too_large(line))
  }
}

fn extension_of(row: Row, line: Size) -> Action {
  if row.who.is_empty() { fail BadEvent.holder_missing(line) }
  if row.units is not none { fail BadEvent.units_in_extension(line) }
  :extend((row.deadline else fail BadEvent.new_deadline_missing(line)).day_number())
}

fn units_of(row: Row, line: Size) -> Units { row.units else fail BadEvent.units_missing(line) }

fn share_of(row: Row, line: Size) -> Share {
  Share.of(units_of(row, line)) else fail BadEvent.share_too_large(line)
}

fn Action.is_change(self) -> Bool { self is :share(_) | :join(_) | :leave | :capacity(_) }

const turns_per_day = 3
type Turn = Int where 0 <= it < turns_per_day

// A day's changes hold for all of that day, and its boosts, extensions and lending count toward its
// jobs, wherever the log lists them.
fn Action.turn(self) -> Turn {
  match self {
    :share(_) | :join(_) | :leave | :capacity(_) => 0
    :boost(_, _) | :extend(_) | :lent(_) => 1
    :job(_, _) => 2
  }
}

fn apply(edit played: Ledger, event: Event) {
  event.action.make(edit played, event.who) catch refusal {
    fail BadEvent.refused(event.line, refusal)
  }
}

fn Action.make(self, edit played: Ledger, who: Str) {
  match self {
    :share(share) => played.set_share(who, share)
    :join(share) => played.join(who, share)
    :leave => played.leave(who)
    :capacity(capacity) => played.set_capacity(capacity)
    :boost(units, deadline) => played.grant_boost(who, units, deadline)
    :extend(deadline) => played.extend_boosts(who, deadline)
    :lent(units) => played.record_lending(who, units)
    :job(units, outcome) => played.record_job(who, units, outcome)
  }
}
