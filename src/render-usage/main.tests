// These tests run the real main on a simulated machine.
import server/scenarios { CommandResult, run_command, write_file }

const example_studio: Str = embed "../../example/studio.json"
const example_events: Str = embed "../../example/events.csv"
const example_report: Str = embed "../../example/report.txt"
pub const header = "date,event,who,units,deadline\n"

pub fn with_files(files: [(Str, [u8])], scene: fn()) {
  scenarios.run(main, autostart: false, files: files, scene)
}

fn with_example(scene: fn()) {
  with_files([("studio", example_studio), ("log", example_events)], scene)
}

fn refusal(exit_code: u8, message: Str) -> CommandResult {
  CommandResult { exit_code, stderr: "render-usage: {message}\n" }
}

// The words of the report's row for the show aurora.
fn aurora_row(arguments: Str, input: Str = "") -> Text {
  run_command(arguments, input: input).stdout.lines()[3].words().list().join(" ")
}

test "the example is reported as of its latest event" with scenarios {
  with_example(() => {
    expect run_command("studio log") == CommandResult { stdout: example_report }
    expect run_command("studio -", input: example_events).stdout == example_report
  })
}

test "--on reports an earlier or a later day" with scenarios {
  with_example(() => {
    expect aurora_row("studio log --on 2027-01-03") == "aurora normal 0 0 20,000 0"
    expect aurora_row("studio log --on 2027-01-04") == "aurora normal 7,500 0 20,000 1,500"
    expect aurora_row("studio log --on 2027-01-09") == "aurora repaying 17,548 0 20,000 1,400"
  })
}

test "a relapse is shown, and so is a recovery past the end of the calendar" with scenarios {
  with_example(() => {
    log = header
      + "2027-01-01,boost,aurora,900000,9999-12-31\n2027-01-01,job,aurora/fx/cy,921000,\n"
    expect aurora_row("studio -", input: log)
      == "aurora throttled 21,000 0 20,000 900,000 2027-01-02, for good after 9999-12-31"
  })
}

test "a mistake in a file exits with 1, and names the file" with scenarios {
  with_example(() => {
    expect run_command("studio -", input: header + "2027-01-01,job,x,1,")
      == refusal(1, `-: line 2: "x" isn't in the studio`)
    expect run_command("studio -", input: header)
      == refusal(1, "-: it has no events, so --on has to give the day")

    write_file("log", [u8(0xff)])
    expect run_command("studio log") == refusal(1, "log: it isn't UTF-8")

    write_file("studio", example_studio.replace(`"bo"`, `"ann"`))
    expect run_command("studio log") == refusal(1, `studio: "aurora/lighting/ann" is listed twice`)

    write_file("studio", example_studio.replace(`"bo"`, `"b/o"`))
    expect run_command("studio log")
      == refusal(1, `studio: "shows[0].departments[0].people[1].name": can't be empty or have a /`)
  })
}

test "each kind of bad event is explained, with its line" with scenarios {
  (rows, message) = each(
    ("2027-01-02,boost,aurora,1,", "a boost needs a deadline"),
    ("2027-01-02,lent,aurora/fx/cy,1,2027-01-02", "only a boost or an extension has a deadline"),
    (
      "2027-01-02,boost,aurora,1,2027-01-01",
      "a boost's deadline can't be before the day it's granted",
    ),
    (
      "2027-01-02,killed,aurora/fx,1,",
      `"aurora/fx" is a team, and a show/department/person is needed`,
    ),
    (
      "2027-01-02,job,brine/comp/dee,{Int.max_value()},",
      "the studio's units add up to more than can be counted",
    ),
  )

  with_example(() => {
    log = header + "2027-01-01,job,aurora/fx/cy,1,\n{rows}\n"
    expect run_command("studio -", input: log) == refusal(1, "-: line 3: {message}")
  })
}

test "an event after the --on day has to be well formed, but may name anyone" with scenarios {
  with_example(() => {
    arguments = "studio - --on 2027-01-01"
    expect aurora_row(arguments, input: header + "2027-01-02,job,x,1,")
      == "aurora normal 0 0 20,000 0"
    expect run_command(arguments, input: header + "2027-01-02,boost,x,1,")
      == refusal(1, "-: line 2: a boost needs a deadline")
  })
}

// These are the cases of the ticket "Let the studio change on a date". Ann's and Bo's allowances
// start at 1,000, and all the others at 2,000.
const two_shows = `{"policy": {"nightly_capacity": 400}, "shows": [`
  + `{"name": "aurora", "share": 1, "departments": [{"name": "fx", "share": 1, "people": [`
  + `{"name": "ann", "share": 1}, {"name": "bo", "share": 1}]}]},`
  + `{"name": "brine", "share": 1, "departments": [{"name": "comp", "share": 1, "people": [`
  + `{"name": "cy", "share": 1}]}]}]}`

fn with_two_shows(scene: fn()) { with_files([("studio", two_shows)], scene) }

// Each event starts with its day of January 2027, and `on` is a month and a day.
fn run_two_shows(events: [Text], on: Str? = none) -> CommandResult {
  log = header + events.map(event => "2027-01-{event}\n").join("")
  run_command("studio -" + (on.map(day => " --on 2027-{day}") else ""), input: log)
}

// The report's rows, whose columns are who, tier, usage, credit, allowance, owed and recovers.
fn rows_of(found: CommandResult) -> List<Text> {
  found.stdout.lines()[3..].map(line => line.words().list().join(" "))
}

fn rows_on(on: Str, events: [Text]) -> List<Text> { rows_of(run_two_shows(events, on)) }

test "a cut comes in gradually, and leaves earlier days alone" with scenarios {
  with_two_shows(() => {
    log: List<Text> = [
      "01,job,aurora/fx/ann,1000,", "02,share,brine,3,", "02,job,aurora/fx/ann,50,",
    ]
    expect rows_on("01-01", log) == rows_on("01-01", log[..1])
    expect rows_on("01-02", log).has("ann normal 950 0 950 0")
    expect rows_on("01-02", log).has("aurora normal 950 0 1,900 0")
    expect rows_on("01-02", log).has("brine normal 0 0 3,000 0")
    expect rows_on("01-03", log).has("ann normal 855 0 905 0")
    expect rows_on("01-03", log).has("aurora normal 855 0 1,810 0")
    expect rows_on("02-13", log).has("ann normal 7 0 500 0")
    expect rows_on("02-13", log).has("aurora normal 7 0 1,007 0")
  })
}

test "a raise counts at once, unless it's undone the same day" with scenarios {
  with_two_shows(() => {
    log: List<Text> = ["01,job,aurora/fx/ann,1400,", "02,share,aurora/fx/ann,3,"]
    expect rows_on("01-02", log)[2..4] == ["ann normal 1,260 0 1,500 0", "bo normal 0 0 950 0"]
    expect rows_on("01-02", log + ["02,share,aurora/fx/ann,1,"])[2..4]
      == ["ann throttled 1,260 0 1,000 0 2027-01-05", "bo normal 0 0 1,000 0"]
  })
}

test "a forecast follows a falling allowance" with scenarios {
  with_two_shows(() => {
    log: List<Text> = ["01,job,aurora/fx/ann,1500,", "02,capacity,,100,"]
    expect rows_on("01-01", log)[2] == "ann throttled 1,500 0 1,000 0 2027-01-05"
    expect rows_on("01-02", log)[2] == "ann throttled 1,350 0 925 0 2027-01-12"
    expect rows_on("01-11", log)[2] == "ann throttled 520 0 509 0 2027-01-12"
    expect rows_on("01-12", log)[2] == "ann normal 468 0 483 0"
  })
}

test "a newcomer is listed last, and may render on the day they join" with scenarios {
  with_two_shows(() => {
    expect rows_on("01-01", ["01,job,aurora/fx/dee,1200,", "01,join,aurora/fx/dee,2,"])[1..5] == [
      "fx normal 1,200 0 2,000 0",
      "ann normal 0 0 950 0",
      "bo normal 0 0 950 0",
      "dee throttled 1,200 0 1,000 0 2027-01-03",
    ]
  })
}

test "a boost covers what's above a falling allowance" with scenarios {
  with_two_shows(() => {
    log: List<Text> = [
      "01,boost,aurora,5000,2027-01-05", "03,share,brine,3,", "04,job,aurora/fx/ann,1000,",
    ]
    expect rows_on("01-04", log)[2] == "ann boosted 905 0 905 95"
  })
}

test "a leaver's late job and debt still count in their team" with scenarios {
  with_two_shows(() => {
    log: List<Text> = [
      "01,boost,aurora/fx,5000,2027-01-03",
      "01,job,aurora/fx/ann,1700,",
      "02,leave,aurora/fx/ann,,",
      "03,job,aurora/fx/ann,200,",
    ]
    expect rows_on("01-03", log)[2..4] == ["ann left 1,010 0 810 700", "bo boosted 0 0 2,000 0"]
    expect rows_on("01-04", log)[1..3]
      == ["fx repaying 1,009 0 2,000 600", "ann left 1,009 0 729 600"]
  })
}

test "a show returns with its totals, and with the members who join again" with scenarios {
  with_two_shows(() => {
    log: List<Text> = [
      "01,job,aurora/fx/ann,1500,",
      "02,leave,aurora,,",
      "03,join,aurora,1,",
      "03,join,aurora/fx,1,",
      "03,join,aurora/fx/ann,1,",
    ]
    expect rows_on("01-02", log)[..5] == [
      "aurora left 1,350 0 1,800 0",
      "fx left 1,350 0 1,800 0",
      "ann left 1,350 0 900 0",
      "bo left 0 0 900 0",
      "brine normal 0 0 4,000 0",
    ]
    expect rows_on("01-03", log)[..5] == [
      "aurora normal 1,215 0 2,000 0",
      "fx normal 1,215 0 2,000 0",
      "ann normal 1,215 0 2,000 0",
      "bo left 0 0 810 0",
      "brine normal 0 0 3,800 0",
    ]
  })
}

test "each kind of bad change is explained, with its line" with scenarios {
  // The second event is the bad one.
  (first, second, message) = each(
    ("01,capacity,,400,", "01,join,aurora/fx/ann,1,", `"aurora/fx/ann" is already in the studio`),
    ("01,capacity,,400,", "01,join,aurora/paint/dee,1,", `"aurora/paint" isn't in the studio`),
    (
      "01,capacity,,400,",
      "01,join,aurora/fx/ann/x,1,",
      `"aurora/fx/ann" is a person, and only a show or a department can be joined`,
    ),
    ("01,capacity,,400,", "01,join,aurora/fx/,1,", "a name can't be empty"),
    ("01,capacity,,400,", "01,share,aurora/fx/dee,1,", `"aurora/fx/dee" isn't in the studio`),
    ("02,join,aurora/fx/dee,1,", "01,job,aurora/fx/dee,1,", `"aurora/fx/dee" isn't in the studio`),
    ("02,join,aurora/fx/dee,1,", "01,lent,aurora/fx/dee,1,", `"aurora/fx/dee" isn't in the studio`),
    ("02,join,cove,1,", "01,boost,cove,1,2027-01-05", `"cove" isn't in the studio`),
    ("01,leave,aurora/fx/ann,,", "02,leave,aurora/fx/ann,,", `"aurora/fx/ann" has left`),
    ("01,leave,aurora/fx/ann,,", "02,share,aurora/fx/ann,1,", `"aurora/fx/ann" has left`),
    ("01,leave,aurora/fx/ann,,", "02,boost,aurora/fx/ann,1,2027-01-05", `"aurora/fx/ann" has left`),
    ("01,leave,aurora,,", "02,join,aurora/fx/dee,1,", `"aurora/fx" has left`),
    ("01,capacity,,400,", "01,leave,aurora,0,", "a leave has no units"),
    (
      "01,capacity,,400,",
      "01,share,aurora,,",
      "every event but a leave or an extension needs units",
    ),
    (
      "01,capacity,,400,",
      "01,job,aurora/fx/ann,,",
      "every event but a leave or an extension needs units",
    ),
    ("01,capacity,,400,", "01,capacity,aurora,1,", "a capacity has no who"),
    ("01,capacity,,400,", "01,join,,1,", "a share, a join or a leave needs a who"),
    (
      "01,capacity,,400,",
      "01,share,aurora,1,2027-01-05",
      "only a boost or an extension has a deadline",
    ),
    (
      "01,share,aurora,4294967295,",
      "01,share,aurora,4294967296,",
      "a share can be at most 4294967295",
    ),
    ("01,join,cove,4294967295,", "01,join,dune,4294967296,", "a share can be at most 4294967295"),
    (
      "01,capacity,,92233720368547758,",
      "01,capacity,,92233720368547759,",
      "a capacity can be at most 92233720368547758",
    ),
  )

  with_two_shows(() => {
    expect run_two_shows([first, second], on: "01-02") == refusal(1, "-: line 3: {message}")
  })
}

// These are the cases of the ticket "Extend a boost when a delivery slips".
const fx_boost: Text = "01,boost,aurora/fx,5000,2027-01-03"

fn tiers_on(on: Str, events: [Text]) -> List<Text> {
  rows_on(on, events).map(row => row.words().list()[..2].join(" "))
}

test "an extended boost covers later jobs, and is repaid after its new deadline" with scenarios {
  with_two_shows(() => {
    log: List<Text> = [fx_boost, "02,extend,aurora/fx,,2027-01-06", "05,job,aurora/fx/ann,1700,"]
    expect rows_on("01-05", log)[2] == "ann boosted 1,000 0 1,000 700"
    expect rows_on("01-07", log)[2] == "ann repaying 910 0 1,000 600"
  })
}

test "a boost can be extended twice, and on its last day" with scenarios {
  with_two_shows(() => {
    log: List<Text> = [
      fx_boost,
      "03,extend,aurora/fx,,2027-01-04",
      "04,extend,aurora/fx,,2027-01-06",
    ]
    expect tiers_on("01-06", log)[1..4] == ["fx boosted", "ann boosted", "bo boosted"]
    expect tiers_on("01-07", log)[1..4] == ["fx normal", "ann normal", "bo normal"]
  })
}

test "only the holder's own boost is extended" with scenarios {
  with_two_shows(() => {
    log: List<Text> = [
      "01,boost,aurora,5000,2027-01-03",
      "01,boost,aurora/fx,300,2027-01-03",
      "01,boost,aurora/fx/ann,5000,2027-01-03",
      "02,extend,aurora/fx,,2027-01-06",
      "04,job,aurora/fx/ann,1700,",
    ]
    expect rows_on("01-04", log)[2] == "ann throttled 1,400 0 1,000 300 2027-01-08"
    expect tiers_on("01-04", log)[..4]
      == ["aurora normal", "fx normal", "ann throttled", "bo normal"]
  })
}

test "one extension moves each of the holder's earlier boosts" with scenarios {
  with_two_shows(() => {
    log: List<Text> = [
      "01,boost,aurora/fx,70,2027-01-03",
      "01,boost,aurora/fx,140,2027-01-04",
      "01,boost,aurora/fx,490,2027-01-09",
      "02,extend,aurora/fx,,2027-01-06",
      "05,job,aurora/fx/ann,1700,",
    ]
    expect rows_on("01-05", log)[2] == "ann normal 1,000 0 1,000 700"
    expect rows_on("01-07", log)[2] == "ann repaying 840 0 1,000 670"
    expect rows_on("01-10", log)[2] == "ann repaying 763 0 1,000 510"
  })
}

test "an extension comes before the day's jobs, and keeps the order of granting" with scenarios {
  (deadline, others) = each(("2027-01-08", "normal"), ("2027-01-06", "boosted"))
  with_two_shows(() => {
    log: List<Text> = [
      "01,boost,aurora/fx/ann,500,2027-01-03",
      "01,boost,aurora/fx,500,2027-01-06",
      "02,job,aurora/fx/ann,1500,",
      "02,extend,aurora/fx/ann,,{deadline}",
    ]
    expect rows_on("01-02", log)[1..4] == [
      "fx {others} 1,000 0 2,000 500",
      "ann boosted 1,000 0 1,000 500",
      "bo {others} 0 0 1,000 0",
    ]
  })
}

test "each kind of bad extension is explained, with its line" with scenarios {
  no_boost = "has no open boost of its own with an earlier deadline"
  (event, message) = each(
    ("04,extend,aurora/fx,,2027-01-06", `"aurora/fx" ` + no_boost),
    ("02,extend,aurora/fx,,2027-01-03", `"aurora/fx" ` + no_boost),
    ("02,extend,aurora/fx,,2027-01-02", `"aurora/fx" ` + no_boost),
    ("02,extend,aurora,,2027-01-06", `"aurora" ` + no_boost),
    ("02,extend,aurora/fx/ann,,2027-01-06", `"aurora/fx/ann" ` + no_boost),
    ("02,extend,aurora/paint,,2027-01-06", `"aurora/paint" isn't in the studio`),
    ("02,extend,aurora/fx,,2027-01-06\n2027-01-02,leave,aurora/fx,,", `"aurora/fx" has left`),
    ("02,extend,aurora/fx,0,2027-01-06", "an extension has no units"),
    ("02,extend,aurora/fx,,", "an extension needs a deadline"),
    ("02,extend,,,2027-01-06", "an extension needs a who"),
  )

  with_two_shows(() => {
    expect run_two_shows([fx_boost, event], on: "01-04") == refusal(1, "-: line 3: {message}")
  })
}

test "an extension moves only the day's boosts that are listed before it" with scenarios {
  with_two_shows(() => {
    extension: Text = "01,extend,aurora/fx,,2027-01-06"
    expect tiers_on("01-06", [fx_boost, extension])[1] == "fx boosted"
    expect run_two_shows([extension, fx_boost], on: "01-06").exit_code == 1
  })
}

test "an extension puts off what's already owed, and leaves earlier days alone" with scenarios {
  with_two_shows(() => {
    log: List<Text> = [fx_boost, "01,job,aurora/fx/ann,1700,", "03,extend,aurora/fx,,2027-01-06"]
    expect rows_on("01-02", log) == rows_on("01-02", log[..2])
    expect rows_on("01-06", log)[2] == "ann boosted 590 0 1,000 700"
    expect rows_on("01-07", log)[2] == "ann repaying 631 0 1,000 600"
  })
}

// These are the cases of the ticket "Five faults from the reviews".
const big_job: Text = "01,job,aurora/fx/ann,5000,"
const cy_leaves: Text = "31,leave,brine/comp/cy,,"

pub fn warning(from: Str) -> Text { "render-usage: changes from {from} on aren't counted\n" }

test "a planned change doesn't hide today's throttles" with scenarios {
  with_two_shows(() => {
    today = run_two_shows([big_job, cy_leaves])
    expect today.stdout.starts_with("Standings on 2027-01-01\n")
    expect rows_of(today)[2] == "ann throttled 5,000 0 1,000 0 2027-01-17"
    expect rows_of(today)[6] == "cy normal 0 0 2,000 0"
    expect today.exit_code == 0 and today.stderr == warning("2027-01-31")

    later = run_two_shows([big_job, cy_leaves], on: "01-31")
    expect rows_of(later)[2] == "ann normal 208 0 1,000 0"
    expect rows_of(later)[6] == "cy left 0 0 1,800 0"
    expect later.exit_code == 0 and later.stderr == ""
  })
}

test "a bad planned change is refused, unless --on gives an earlier day" with scenarios {
  with_two_shows(() => {
    log: List<Text> = [big_job, "31,leave,brine/comp/zed,,"]
    expect run_two_shows(log) == refusal(1, `-: line 3: "brine/comp/zed" isn't in the studio`)
    expect run_two_shows(log, on: "01-01").stderr == warning("2027-01-31")

    // Each is judged by the studio that the ones before it leave.
    expect run_two_shows([big_job, cy_leaves, "30,leave,brine,,"])
      == refusal(1, `-: line 3: "brine/comp/cy" has left`)
  })
}

test "the warning gives the earliest change that isn't counted" with scenarios {
  (on, row, from) = each(
    ("01-04", "ann throttled 3,645 0 1,000 0 2027-01-17", "2027-01-05"),
    ("01-05", "ann throttled 3,280 0 920 0 2027-01-30", "2027-01-31"),
  )

  with_two_shows(() => {
    found = run_two_shows([big_job, cy_leaves, "05,share,aurora/fx/bo,9,"], on)
    expect rows_of(found)[2] == row
    expect found.exit_code == 0 and found.stderr == warning(from)
  })
}

test "a change on the report's day counts" with scenarios {
  with_two_shows(() => {
    found =
      run_two_shows([big_job, "02,boost,aurora/fx/ann,500,2027-01-03", "02,join,aurora/fx/dee,2,"])
    expect found.stdout.starts_with("Standings on 2027-01-02\n") and found.stderr == ""
    expect rows_of(found)[2] == "ann boosted 4,500 0 950 0"
    expect rows_of(found)[4] == "dee normal 0 0 1,000 0"
  })
}

test "a log of changes alone is reported as of the latest" with scenarios {
  with_two_shows(() => {
    found = run_two_shows(["02,share,aurora/fx/ann,3,", "05,leave,aurora/fx/bo,,"])
    expect found.stdout.starts_with("Standings on 2027-01-05\n") and found.stderr == ""
  })
}

test "an extension gets nobody throttled sooner" with scenarios {
  var log: List<Text> = [
    "01,boost,aurora/fx/ann,3,2027-01-03",
    "01,boost,aurora/fx,4,2027-01-04",
    "01,job,aurora/fx/ann,1007,",
    "02,extend,aurora/fx/ann,,2027-01-04",
  ]
  for day in 2..=12 { log.push("{day.zero_pad(2)},job,aurora/fx/ann,100,") }
  with_two_shows(() => {
    expect rows_on("01-05", log)[2] == "ann repaying 1,000 0 1,000 7"
    expect rows_on("01-07", log)[2] == "ann repaying 1,000 0 1,000 7"
    expect rows_on("01-08", log)[2] == "ann throttled 1,001 0 1,000 6 2027-01-09"
    expect rows_on("01-11", log)[2] == "ann throttled 1,004 0 1,000 0 2027-01-12"
  })
}

test "loans are joined only if they were granted and extended together" with scenarios {
  // Ann has a boost of 3, and borrows that and 4 more. She owes this on the 5th and the 8th.
  (events, owed) = each(
    ("01,boost,aurora/fx,4,2027-01-03", ["5", "2"]),
    (
      "01,boost,aurora/fx,4,2027-01-03 02,extend,aurora/fx/ann,,2027-01-04 "
        + "02,extend,aurora/fx,,2027-01-04",
      ["7", "6"],
    ),
    ("01,boost,aurora/fx/ann,4,2027-01-03 02,extend,aurora/fx/ann,,2027-01-04", ["6", "3"]),

    // One extension moves both, but they were granted with different deadlines.
    ("01,boost,aurora/fx/ann,4,2027-01-02 02,extend,aurora/fx/ann,,2027-01-04", ["7", "6"]),

    // They have one holder and the same deadlines, but the first extension moved only one.
    (
      "01,extend,aurora/fx/ann,,2027-01-04 01,boost,aurora/fx/ann,4,2027-01-03 "
        + "01,extend,aurora/fx/ann,,2027-01-04",
      ["7", "6"],
    ),
  )

  var log: List<Text> = ["01,boost,aurora/fx/ann,3,2027-01-03", "01,job,aurora/fx/ann,1007,"]
  for event in events.words() { log.push(event) }
  with_two_shows(() => {
    expect rows_on("01-05", log)[2].ends_with(" {owed[0]}")
    expect rows_on("01-08", log)[2].ends_with(" {owed[1]}")
  })
}

test "what one boost lends before and after an extension is repaid as one" with scenarios {
  with_two_shows(() => {
    log: List<Text> = [
      "01,boost,aurora/fx/ann,7,2027-01-03",
      "01,job,aurora/fx/ann,1003,",
      "02,extend,aurora/fx/ann,,2027-01-04",
      "02,job,aurora/fx/ann,104,",
    ]
    expect rows_on("01-05", log)[2] == "ann repaying 730 0 1,000 6"
    expect rows_on("01-08", log)[2] == "ann repaying 534 0 1,000 3"
  })
}

const padded = "can't begin or end with a space or a tab"

test "a stray space doesn't make a second person" with scenarios {
  who = each("aurora/fx/ann ", "aurora/ paint", "cirrus\t")
  with_two_shows(() => {
    expect run_two_shows(["01,join,{who},1,"]) == refusal(1, "-: line 2: a name {padded}")

    write_file("studio", two_shows.replace(`"bo"`, `"bo "`))
    expect run_command("studio -", input: header)
      == refusal(1, `studio: "shows[0].departments[0].people[1].name": ` + padded)
  })
}

test "a name may have a space inside it" with scenarios {
  with_two_shows(() => {
    expect rows_on("01-01", ["01,join,aurora/fx/mary jo,1,"])[4] == "mary jo normal 0 0 660 0"
  })
}

test "two extra columns may have one name, but a column that's read can't be repeated"
    with scenarios {
  with_two_shows(() => {
    job = "2027-01-01,job,aurora/fx/ann,5"
    found = run_command("studio -", input: "date,event,who,units,note,note\n{job},a,b\n")
    expect found.stderr == "" and rows_of(found)[2] == "ann normal 5 0 1,000 0"
    expect run_command("studio -", input: "date,event,who,units,units\n{job},6\n")
      == refusal(1, "-: two columns have the same name, on line 1")
  })
}

test "a missing file or a wrong option exits with 2" with scenarios {
  with_example(() => {
    expect run_command("studio x") == refusal(2, `"x": no such file or folder`)
    expect run_command("studio log --on soon").exit_code == 2
  })
}
