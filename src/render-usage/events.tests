import ../account { Totals }
import ../fixtures { ann, small_ledger, small_plan }

// Day 0 is 1970-01-01.
fn play(rows: [Text], through: Day) -> Ledger {
  events = parse("date,event,who,units,deadline\n{rows.join("\n")}")
  replay(Studio.new(small_plan()), events, through)
}

test "events are played in order of date, up to the given day" {
  played = play(
    [
      "1970-01-03,job,{ann},7,",
      "1970-01-04,job,{ann},5000,",
      "1970-01-02,killed,{ann},5000,",
      "1970-01-01,job,{ann},1000,",
    ],
    through: 2,
  )

  expect played.today == 2 and played.accounts[0].usage == 817
}

test "a day's boost and lending apply to a job that's listed before them" {
  played = play(
    [
      "1970-01-01,job,{ann},1500,",
      "1970-01-01,boost,aurora,900,1970-01-05",
      "1970-01-01,lent,{ann},200,",
    ],
    through: 0,
  )

  expect played.accounts[0].totals(0) == Totals { usage: 1100, credit: 100, owed: 400 }
}

test "an empty log gives an empty ledger" { expect play([], through: 0) == small_ledger() }

test "a log without boosts needs no deadline column" {
  expect parse("date,event,who,units\n1970-01-02,lent,a/b/c,5\n")
    == [Event { line: 2, day: 1, who: "a/b/c", action: :lent(5) }]
}

test "a bad event is refused, with its line" {
  expect play(["1970-01-01,boost,aurora,1,"], 0) fails :deadline_missing(2)
  expect play(["1970-01-01,job,{ann},1,1970-01-02"], 0) fails :deadline_unexpected(2)
  expect play(["1970-01-01,job,{ann},-1,"], 0) fails csv.RecordError { line: 2, .. }
  expect play(["1970-01-02,job,{ann},1,", "1970-01-01,job,dee,1,"], 1) fails :refused(
    3,
    :unknown("dee"),
  )
}

test "a log with no header isn't mistaken for an empty one" {
  expect parse(each("", "1970-01-02,lent,a/b/c,5\n")) fails :header_missing
}
