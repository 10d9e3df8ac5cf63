// How a mistake in either file is explained. Bad extensions are in extensions.tests.
import server/scenarios { run_command, write_file }
import ./fixtures {
  example_studio, header, refusal, rows_of, run_two_shows, two_shows, with_example, with_two_shows,
}

test "a mistake in a file exits with 1, and names the file" with scenarios {
  with_example(() => {
    expect run_command("studio -", input: header + "2027-01-01,job,x,1,")
      == refusal(1, `-: line 2: "x" isn't in the studio`)
    expect run_command("studio -", input: header)
      == refusal(1, "-: it has no events, so --on has to give the day")

    write_file("log", [u8(0xff)])
    expect run_command("studio log") == refusal(1, "log: it isn't UTF-8")

    write_file("studio", example_studio.replace(`"bo"`, `"ann"`))
    expect run_command("studio log") == refusal(1, `studio: "aurora/lighting/ann" is listed twice`)

    write_file("studio", example_studio.replace(`"bo"`, `"b/o"`))
    expect run_command("studio log")
      == refusal(1, `studio: "shows[0].departments[0].people[1].name": can't be empty or have a /`)
  })
}

test "each kind of bad event is explained, with its line" with scenarios {
  (rows, message) = each(
    ("2027-01-02,boost,aurora,1,", "a boost needs a deadline"),
    ("2027-01-02,lent,aurora/fx/cy,1,2027-01-02", "only a boost or an extension has a deadline"),
    (
      "2027-01-02,boost,aurora,1,2027-01-01",
      "a boost's deadline can't be before the day it's granted",
    ),
    (
      "2027-01-02,killed,aurora/fx,1,",
      `"aurora/fx" is a team, and a show/department/person is needed`,
    ),
    (
      "2027-01-02,job,brine/comp/dee,{Int.max_value()},",
      "the studio's units add up to more than can be counted",
    ),
  )

  with_example(() => {
    log = header + "2027-01-01,job,aurora/fx/cy,1,\n{rows}\n"
    expect run_command("studio -", input: log) == refusal(1, "-: line 3: {message}")
  })
}

test "each kind of bad change is explained, with its line" with scenarios {
  // The second event is the bad one.
  (first, second, message) = each(
    ("01,capacity,,400,", "01,join,aurora/fx/ann,1,", `"aurora/fx/ann" is already in the studio`),
    ("01,capacity,,400,", "01,join,aurora/paint/dee,1,", `"aurora/paint" isn't in the studio`),
    (
      "01,capacity,,400,",
      "01,join,aurora/fx/ann/x,1,",
      `"aurora/fx/ann" is a person, and only a show or a department can be joined`,
    ),
    ("01,capacity,,400,", "01,join,aurora/fx/,1,", "a name can't be empty"),
    ("01,capacity,,400,", "01,share,aurora/fx/dee,1,", `"aurora/fx/dee" isn't in the studio`),
    ("02,join,aurora/fx/dee,1,", "01,job,aurora/fx/dee,1,", `"aurora/fx/dee" isn't in the studio`),
    ("02,join,aurora/fx/dee,1,", "01,lent,aurora/fx/dee,1,", `"aurora/fx/dee" isn't in the studio`),
    ("02,join,cove,1,", "01,boost,cove,1,2027-01-05", `"cove" isn't in the studio`),
    ("01,leave,aurora/fx/ann,,", "02,leave,aurora/fx/ann,,", `"aurora/fx/ann" has left`),
    ("01,leave,aurora/fx/ann,,", "02,share,aurora/fx/ann,1,", `"aurora/fx/ann" has left`),
    ("01,leave,aurora/fx/ann,,", "02,boost,aurora/fx/ann,1,2027-01-05", `"aurora/fx/ann" has left`),
    ("01,leave,aurora,,", "02,join,aurora/fx/dee,1,", `"aurora/fx" has left`),
    ("01,capacity,,400,", "01,leave,aurora,0,", "a leave has no units"),
    (
      "01,capacity,,400,",
      "01,share,aurora,,",
      "every event but a leave or an extension needs units",
    ),
    (
      "01,capacity,,400,",
      "01,job,aurora/fx/ann,,",
      "every event but a leave or an extension needs units",
    ),
    ("01,capacity,,400,", "01,capacity,aurora,1,", "a capacity has no who"),
    ("01,capacity,,400,", "01,join,,1,", "a share, a join or a leave needs a who"),
    (
      "01,capacity,,400,",
      "01,share,aurora,1,2027-01-05",
      "only a boost or an extension has a deadline",
    ),
    (
      "01,share,aurora,4294967295,",
      "01,share,aurora,4294967296,",
      "a share can be at most 4294967295",
    ),
    ("01,join,cove,4294967295,", "01,join,dune,4294967296,", "a share can be at most 4294967295"),
    (
      "01,capacity,,92233720368547758,",
      "01,capacity,,92233720368547759,",
      "a capacity can be at most 92233720368547758",
    ),
  )

  with_two_shows(() => {
    expect run_two_shows([first, second], on: "01-02") == refusal(1, "-: line 3: {message}")
  })
}

test "of several mistakes on one line, the same one is always given" with scenarios {
  (event, message) = each(
    ("01,extend,,5,", "an extension needs a who"),
    ("01,extend,aurora,5,", "an extension has no units"),
    ("01,boost,aurora,,", "every event but a leave or an extension needs units"),
    ("01,leave,,5,2027-01-02", "only a boost or an extension has a deadline"),
    ("01,leave,,5,", "a share, a join or a leave needs a who"),
  )

  with_two_shows(() => {
    expect run_two_shows([event]) == refusal(1, "-: line 2: {message}")
  })
}

const padded = "can't begin or end with a space or a tab"

test "a stray space doesn't make a second person" with scenarios {
  who = each("aurora/fx/ann ", "aurora/ paint", "cirrus\t")
  with_two_shows(() => {
    expect run_two_shows(["01,join,{who},1,"]) == refusal(1, "-: line 2: a name {padded}")

    write_file("studio", two_shows.replace(`"bo"`, `"bo "`))
    expect run_command("studio -", input: header)
      == refusal(1, `studio: "shows[0].departments[0].people[1].name": ` + padded)
  })
}

test "two extra columns may have one name, but a column that's read can't be repeated"
    with scenarios {
  with_two_shows(() => {
    job = "2027-01-01,job,aurora/fx/ann,5"
    found = run_command("studio -", input: "date,event,who,units,note,note\n{job},a,b\n")
    expect found.stderr == "" and rows_of(found)[2] == "ann normal 5 0 1,000 0"
    expect run_command("studio -", input: "date,event,who,units,units\n{job},6\n")
      == refusal(1, "-: two columns have the same name, on line 1")
  })
}
