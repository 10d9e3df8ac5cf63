// Runs the command on generated studios and logs.
import json
import time
import server/scenarios { run_command }
import /src/model { Amount, Change, Days, Model, Pick, Shape, Who }
import /src/studio { Plan }
import ../main { with_files }
import ./fixtures { header, warning }

// An entry of a generated log. Its day counts from `first_day`.
type Happening = job | killed | lent | boost(Days) | extend(Days) | change(Change)
data Entry { day: Days, happening: Happening, pick: Pick, units: Amount }
type Entries = List<Entry> where it.size <= 24
type ReportDay = Int where 0 <= it <= last_report_day

const last_report_day = 20
const first_day = 21_239  // 2028-02-25, so that a log runs over a leap day.

fn date(day: Int) -> Text { "{time.Date.from_day_number(day)}" }

// A day's changes come first, then its boosts, extensions and lending, and then its jobs.
fn Happening.turn(self) -> Int {
  match self {
    :change(_) => 0
    :boost(_) | :extend(_) | :lent => 1
    :job | :killed => 2
  }
}

// Tells the model, and returns the log's line. That's none if the entry would be refused, or is a
// person's and the studio has no people.
fn Entry.play(self, edit model: Model) -> Text? {
  (event, who, units, deadline) = match @happening {
    :change(change) => {
      who = model.subject(change)
      if not model.change(change) { return none }
      match change {
        :share(_, share) => ("share", who, "{share}", "")
        :join(_, _, share) | :rejoin(_, share) => ("join", who, "{share}", "")
        :leave(_) => ("leave", who, "", "")
        :capacity(capacity) => ("capacity", who, "{capacity}", "")
      }
    }
    :boost(days) => {
      holder = model.holder(@pick)
      if not model.is_present(holder) { return none }
      model.boost(holder, @units, days)
      ("boost", holder, "{@units}", date(model.today + days))
    }
    :extend(days) => {
      holder = model.boost_holder(@pick)
      if not model.extend(holder, days) { return none }
      ("extend", holder, "", date(model.today + days))
    }
    :lent => {
      seat = try model.seat(@pick)
      model.lend(seat, @units)
      ("lent", model.people[seat], "{@units}", "")
    }
    :job => {
      seat = try model.seat(@pick)
      model.render(seat, @units)
      ("job", model.people[seat], "{@units}", "")
    }
    :killed => ("killed", model.people[try model.seat(@pick)], "{@units}", "")
  }

  "{date(model.today)},{event},\"{who.path()}\",{units},{deadline}\n"
}

// The model at the end of each day, and the line of each entry.
fn play_all(plan: Plan, entries: [Entry]) -> (List<Model>, List<Text?>) {
  var model = Model.new(plan, today: first_day), evenings = List<Model>()
  var lines = List<Text?>.filled(entries.size, none)
  for day in 0..=last_report_day {
    for turn in 0..3 {
      for at, entry in entries {
        if entry.day == day and entry.happening.turn() == turn {
          lines[at] = entry.play(edit model)
        }
      }
    }

    evenings.push(model)
    model.next_day()
  }

  (evenings, lines)
}

fn expected_line(model: Model, who: Who) -> Text {
  row = model.row(who)
  name = "  ".repeat(who.lineage.size - 1) + who.lineage[who.lineage.size - 1]
  tier = if row.tier == :in_credit { "in credit" } else { row.tier.name }
  figures = [row.usage, row.credit, row.allowance, row.owed].map(units => units.with_commas())
  recovers = match row.recovery {
    none => ""
    some((first, lasting)) if first == lasting => " {date(first)}"
    some((first, lasting)) => " {date(first)}, for good {date(lasting)}"
  }

  "{name} {tier} {figures.join(" ")}{recovers}"
}

// Keeps the indent, and drops the padding between the columns.
fn unpadded(line: Str) -> Text {
  " ".repeat(line.size - line.trim_start().size) + line.words().list().join(" ")
}

// The log of the entries that were accepted, and their days.
data Logged { text: Text = header, change_days: List<Days> = [], other_days: List<Days> = [] }

fn log_of(entries: [Entry], lines: [Text?]) -> Logged {
  var logged = Logged {}
  for at, entry in entries {
    logged.text.add(lines[at] else continue)
    edit days = if entry.happening is :change(_) { logged.change_days } else { logged.other_days }
    days.push(entry.day)
  }

  logged
}

fn expect_model_report(plan: Plan, entries: [Entry], on: ReportDay?) {
  (evenings, lines) = play_all(plan, entries)
  logged = log_of(entries, lines)
  latest = logged.other_days.max() else logged.change_days.max()
  day = on else latest else 0
  model = evenings[day]
  option = if on is none and latest is not none { "" } else { " --on {date(model.today)}" }
  planned = logged.change_days.filter(other => other > day).min()
  heading: List<Text> = [
    "Standings on {date(model.today)}",
    "",
    "who tier usage credit allowance owed recovers",
  ]
  with_files([("studio", json.encode(plan)), ("log", logged.text)], () => {
    found = run_command("studio log{option}")
    expect found.exit_code == 0
    expect found.stderr == (planned.map(from => warning(date(first_day + from))) else "")
    expect found.stdout.lines().map(line => unpadded(line))
      == heading + model.everyone.map(who => expected_line(model, who))
  })
}

test "the report agrees with the model, for any studio and a log in any order" (
  shape: Shape,
  is_full: Bool,
  entries: Entries,
  on: ReportDay?,
) with scenarios {
  expect_model_report((if is_full { shape.filled() } else { shape }).plan(), entries, on)
}

test "once a log has a job, a change for a later day never alters the report" (
  shape: Shape,
  job: Entry,
  entries: Entries,
  change: Change,
  wait: Days,
) with scenarios {
  plan = shape.filled().plan()
  history = [Entry { ..job, happening: :job }] + entries
  (evenings, lines) = play_all(plan, history)
  log = log_of(history, lines).text

  var model = copy evenings[last_report_day]
  for _ in 0..wait { model.next_day() }
  note = Entry { ..job, happening: :change(change) }.play(edit model) else return
  with_files([("studio", json.encode(plan))], () => {
    noted = run_command("studio -", input: log + note)
    expect noted.exit_code == 0 and noted.stdout == run_command("studio -", input: log).stdout
  })
}
