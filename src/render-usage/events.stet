// Reads a CSV log of jobs, lending, boosts, extensions and changes, and plays it into a Ledger.
import csv
import render_usage { Capacity, Day, Ledger, Outcome, Refusal, Share, Studio, Units, max_capacity }
import time

pub data Event { line: Size, day: Day, who: Text, action: Action }

pub type Action =
  | share(Share)
  | join(Share)
  | leave
  | capacity(Capacity)
  | boost(units: Units, deadline: Day)
  | extend(deadline: Day)
  | lent(Units)
  | job(Units, Outcome)

// What's wrong with a log as a whole.
pub type BadLog = not_utf8 | header_missing | no_events

BadLog is Shown {
  fn text(self) -> LogLine {
    match self {
      :not_utf8 => "it isn't UTF-8"
      :header_missing => "the first line has to name the columns date, event, who and units"
      :no_events => "it has no events, so --on has to give the day"
    }
  }
}

pub data BadEvent { line: Size, mistake: Mistake }

BadEvent is Shown {
  fn text(self) -> LogLine { "line {@line}: {@mistake}" }
}

// A case has the event's kind if the wording depends on that.
pub type Mistake =
  | who_missing(Kind)
  | who_unexpected
  | units_missing
  | units_unexpected(Kind)
  | deadline_missing(Kind)
  | deadline_unexpected
  | share_too_large
  | capacity_too_large
  | refused(Refusal)

Mistake is Shown {
  fn text(self) -> LogLine {
    match self {
      :who_missing(:extend) => "an extension needs a who"
      :who_missing(_) => "a share, a join or a leave needs a who"
      :who_unexpected => "a capacity has no who"
      :units_missing => "every event but a leave or an extension needs units"
      :units_unexpected(:extend) => "an extension has no units"
      :units_unexpected(_) => "a leave has no units"
      :deadline_missing(:extend) => "an extension needs a deadline"
      :deadline_missing(_) => "a boost needs a deadline"
      :deadline_unexpected => "only a boost or an extension has a deadline"
      :share_too_large => "a share can be at most {Share.max_value()}"
      :capacity_too_large => "a capacity can be at most {max_capacity}"
      :refused(refusal) => "{refusal}"
    }
  }
}

pub type Kind = job | killed | lent | boost | extend | share | join | leave | capacity
data Row { date: time.Date, event: Kind, who: Text, units: Units?, deadline: time.Date? }
Row is csv.Csv

pub fn parse(text: Str) -> List<Event> {
  renamed = with_other_columns_numbered(text)
  var reader = csv.named_reader(renamed else text, ','), events = List<Event>()
  if not ["date", "event", "who", "units"].all(name => reader.names.has(name)) {
    fail BadLog.header_missing
  }

  while reader.next() {
    row = reader.decode<Row>(csv.RecordOptions { allow_missing: ["deadline"] })
    line = reader.line
    action = action_of(row) catch mistake { fail BadEvent { line, mistake } }
    events.push(Event { line, day: row.date.day_number(), who: row.who, action })
  }

  events
}

// The day of the latest event that isn't a change, since a change may only be planned. If there's
// nothing else, it's that of the latest change.
pub fn default_report_day(events: [Event]) -> Day? {
  events.filter_map(event => if event.action.is_change() { none } else { some(event.day) }).max()
    else events.map(event => event.day).max()
}

// The changes for later days, in the order in which they would be made.
pub fn changes_after(events: [Event], day: Day) -> List<Event> {
  var changes = events.filter(event => event.day > day and event.action.is_change())
  changes.sort_by_int(event => event.day)
  changes
}

// Fails if one of these changes would be refused. That depends on the studio alone, so they're
// tried on an empty ledger.
pub fn check_changes(played: Ledger, changes: [Event]) {
  if changes.is_empty() { return }
  var trial = Ledger.new(played.studio, played.today)
  for change in changes { apply(edit trial, change) }
}

// The ledger at the end of this day. Later events are left out.
pub fn replay(take studio: Studio, take events: List<Event>, through: Day) -> Ledger {
  events.retain(event => event.day <= through)
  events.sort_by_int(event => event.day * Turn.all.size + Int(event.action.turn()))
  var played = Ledger.new(studio, events.first()?.day else through)
  for event in events {
    played.advance(event.day - played.today)
    apply(edit played, event)
  }

  played.advance(through - played.today)
  played
}

// The reader refuses a repeated name, unless it's empty. So if the header has one, this puts each
// ignored column's number in front of its name, which leaves every line where it was.
fn with_other_columns_numbered(text: Str) -> Text? {
  var header = csv.reader(text, ',')
  if not header.next() { return none }
  names = header.row.filter(name => not name.is_empty())
  if Set.of(names).size == names.size { return none }

  wanted = csv.column_names<Row>()
  var changes = List<csv.Change>()
  for column, name in header.row {
    if not wanted.has(name) {
      changes.push(:set(header.row_number, column, "{column} {name}"))
    }
  }

  csv.with_changes(text, csv.Writer.for_programs(','), changes)
}

// Of several mistakes in one row, the first that's checked here is the one that the user is told.
fn action_of(row: Row) -> Action {
  kind = row.event
  if kind is not :boost | :extend and row.deadline is not none { fail Mistake.deadline_unexpected }
  if kind is :share | :join | :leave | :extend and row.who.is_empty() {
    fail Mistake.who_missing(kind)
  }

  if kind == :capacity and not row.who.is_empty() { fail Mistake.who_unexpected }
  if kind is :leave | :extend and row.units is not none { fail Mistake.units_unexpected(kind) }
  match kind {
    :job => :job(units_of(row), :finished)
    :killed => :job(units_of(row), :killed_by_owner)
    :lent => :lent(units_of(row))
    :boost => :boost(units_of(row), deadline_of(row))
    :extend => :extend(deadline_of(row))
    :share => :share(share_of(row))
    :join => :join(share_of(row))
    :leave => :leave
    :capacity => :capacity(Capacity.of(units_of(row)) else fail Mistake.capacity_too_large)
  }
}

fn units_of(row: Row) -> Units { row.units else fail Mistake.units_missing }
fn share_of(row: Row) -> Share { Share.of(units_of(row)) else fail Mistake.share_too_large }

fn deadline_of(row: Row) -> Day {
  (row.deadline else fail Mistake.deadline_missing(row.event)).day_number()
}

// The order in which a day's events are applied. Its changes hold for all of that day, and its
// boosts, extensions and lending count toward its jobs, wherever the log lists them.
type Turn = changes | boosts_and_lending | jobs

fn Action.turn(self) -> Turn {
  match self {
    :share(_) | :join(_) | :leave | :capacity(_) => :changes
    :boost(_, _) | :extend(_) | :lent(_) => :boosts_and_lending
    :job(_, _) => :jobs
  }
}

fn Action.is_change(self) -> Bool { @turn() == :changes }

fn apply(edit played: Ledger, event: Event) {
  event.action.make(edit played, event.who) catch refusal {
    fail BadEvent { line: event.line, mistake: :refused(refusal) }
  }
}

fn Action.make(self, edit played: Ledger, who: Str) {
  match self {
    :share(share) => played.set_share(who, share)
    :join(share) => played.join(who, share)
    :leave => played.leave(who)
    :capacity(capacity) => played.set_capacity(capacity)
    :boost(units, deadline) => played.grant_boost(who, units, deadline)
    :extend(deadline) => played.extend_boosts(who, deadline)
    :lent(units) => played.record_lending(who, units)
    :job(units, outcome) => played.record_job(who, units, outcome)
  }
}
