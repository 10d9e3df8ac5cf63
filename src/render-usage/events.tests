import ../account { Totals }
import ../fixtures { ann, small_ledger, small_plan }

// Day 0 is 1970-01-01.
fn play(rows: [Text], through: Day) -> Ledger {
  events = parse("date,event,who,units,deadline\n{rows.join("\n")}")
  replay(Studio.new(small_plan()), events, through)
}

test "events are played in order of date, up to the given day" {
  played = play(
    [
      "1970-01-03,job,{ann},7,",
      "1970-01-04,job,{ann},5000,",
      "1970-01-02,killed,{ann},5000,",
      "1970-01-01,job,{ann},1000,",
    ],
    through: 2,
  )

  expect played.today == 2 and played.accounts[0].usage == 817
}

test "a day's boost and lending apply to a job that's listed before them" {
  played = play(
    [
      "1970-01-01,job,{ann},1500,",
      "1970-01-01,boost,aurora,900,1970-01-05",
      "1970-01-01,lent,{ann},200,",
    ],
    through: 0,
  )

  expect played.accounts[0].totals(0) == Totals { usage: 1100, credit: 100, owed: 400 }
}

test "an empty log gives an empty ledger" { expect play([], through: 0) == small_ledger() }

test "a log without boosts needs no deadline column" {
  expect parse("date,event,who,units\n1970-01-02,lent,a/b/c,5\n")
    == [Event { line: 2, day: 1, who: "a/b/c", action: :lent(5) }]
}

test "a bad event is refused, with its line" {
  expect play(["1970-01-01,boost,aurora,1,"], 0) fails BadEvent {
    line: 2,
    mistake: :deadline_missing(:boost),
  }

  expect play(["1970-01-01,job,{ann},1,1970-01-02"], 0) fails BadEvent {
    line: 2,
    mistake: :deadline_unexpected,
  }

  expect play(["1970-01-01,job,{ann},-1,"], 0) fails csv.RecordError { line: 2, .. }
  expect play(["1970-01-02,job,{ann},1,", "1970-01-01,job,dee,1,"], 1) fails BadEvent {
    line: 3,
    mistake: :refused(:unknown("dee")),
  }
}

test "a log with no header isn't mistaken for an empty one" {
  expect parse(each("", "1970-01-02,lent,a/b/c,5\n")) fails :header_missing
}

// An extra column's place and name. The names are few, so they often repeat.
const other_names: List<Text> = ["note", "", "Date", "0 note", `"a,b"`, "\"two\nlines\""]
type Place = Int where 0 <= it <= 12
type OtherName = Int where 0 <= it <= 5
type Extras = List<(Place, OtherName)> where it.size <= 6

fn log_with(extras: [(Place, Text)]) -> Text {
  var header: List<Text> = ["date", "event", "who", "units", "deadline"]
  var row: List<Text> = ["1970-01-02", "boost", "aurora", "5", "1970-01-04"]
  for (place, name) in extras {
    at = place % (header.size + 1)
    header.insert(at, name)
    row.insert(at, "7")
  }

  "{header.join(",")}\n{row.join(",")}\n"
}

test "other columns are ignored, whatever their names and places" (extras: Extras) {
  log = log_with(extras.map(((place, name)) => (place, other_names[name])))
  expect parse(log)
    == [Event { line: log.count("\n"), day: 1, who: "aurora", action: :boost(5, 3) }]
}

test "a column that's read can't be repeated" (extras: Extras, place: Place) {
  repeated: Text = each("date", "event", "who", "units", "deadline")
  log = log_with(extras.map(((at, name)) => (at, other_names[name])) + [(place, repeated)])
  expect parse(log) fails csv.ParseError { line: 1, kind: :duplicate_column }
}
