// Which boosts an extension moves, and how their loans are then repaid.
import server/scenarios
import ./fixtures { refusal, rows_on, run_two_shows, with_two_shows }

const fx_boost: Text = "01,boost,aurora/fx,5000,2027-01-03"

fn tiers_on(on: Str, events: [Text]) -> List<Text> {
  rows_on(on, events).map(row => row.words().list()[..2].join(" "))
}

test "an extended boost covers later jobs, and is repaid after its new deadline" with scenarios {
  with_two_shows(() => {
    log: List<Text> = [fx_boost, "02,extend,aurora/fx,,2027-01-06", "05,job,aurora/fx/ann,1700,"]
    expect rows_on("01-05", log)[2] == "ann boosted 1,000 0 1,000 700"
    expect rows_on("01-07", log)[2] == "ann repaying 910 0 1,000 600"
  })
}

test "a boost can be extended twice, and on its last day" with scenarios {
  with_two_shows(() => {
    log: List<Text> = [
      fx_boost,
      "03,extend,aurora/fx,,2027-01-04",
      "04,extend,aurora/fx,,2027-01-06",
    ]
    expect tiers_on("01-06", log)[1..4] == ["fx boosted", "ann boosted", "bo boosted"]
    expect tiers_on("01-07", log)[1..4] == ["fx normal", "ann normal", "bo normal"]
  })
}

test "only the holder's own boost is extended" with scenarios {
  with_two_shows(() => {
    log: List<Text> = [
      "01,boost,aurora,5000,2027-01-03",
      "01,boost,aurora/fx,300,2027-01-03",
      "01,boost,aurora/fx/ann,5000,2027-01-03",
      "02,extend,aurora/fx,,2027-01-06",
      "04,job,aurora/fx/ann,1700,",
    ]
    expect rows_on("01-04", log)[2] == "ann throttled 1,400 0 1,000 300 2027-01-08"
    expect tiers_on("01-04", log)[..4]
      == ["aurora normal", "fx normal", "ann throttled", "bo normal"]
  })
}

test "one extension moves each of the holder's earlier boosts" with scenarios {
  with_two_shows(() => {
    log: List<Text> = [
      "01,boost,aurora/fx,70,2027-01-03",
      "01,boost,aurora/fx,140,2027-01-04",
      "01,boost,aurora/fx,490,2027-01-09",
      "02,extend,aurora/fx,,2027-01-06",
      "05,job,aurora/fx/ann,1700,",
    ]
    expect rows_on("01-05", log)[2] == "ann normal 1,000 0 1,000 700"
    expect rows_on("01-07", log)[2] == "ann repaying 840 0 1,000 670"
    expect rows_on("01-10", log)[2] == "ann repaying 763 0 1,000 510"
  })
}

test "an extension comes before the day's jobs, and keeps the order of granting" with scenarios {
  (deadline, others) = each(("2027-01-08", "normal"), ("2027-01-06", "boosted"))
  with_two_shows(() => {
    log: List<Text> = [
      "01,boost,aurora/fx/ann,500,2027-01-03",
      "01,boost,aurora/fx,500,2027-01-06",
      "02,job,aurora/fx/ann,1500,",
      "02,extend,aurora/fx/ann,,{deadline}",
    ]
    expect rows_on("01-02", log)[1..4] == [
      "fx {others} 1,000 0 2,000 500",
      "ann boosted 1,000 0 1,000 500",
      "bo {others} 0 0 1,000 0",
    ]
  })
}

test "an extension moves only the day's boosts that are listed before it" with scenarios {
  with_two_shows(() => {
    extension: Text = "01,extend,aurora/fx,,2027-01-06"
    expect tiers_on("01-06", [fx_boost, extension])[1] == "fx boosted"
    expect run_two_shows([extension, fx_boost], on: "01-06").exit_code == 1
  })
}

test "an extension puts off what's already owed, and leaves earlier days alone" with scenarios {
  with_two_shows(() => {
    log: List<Text> = [fx_boost, "01,job,aurora/fx/ann,1700,", "03,extend,aurora/fx,,2027-01-06"]
    expect rows_on("01-02", log) == rows_on("01-02", log[..2])
    expect rows_on("01-06", log)[2] == "ann boosted 590 0 1,000 700"
    expect rows_on("01-07", log)[2] == "ann repaying 631 0 1,000 600"
  })
}

test "an extension gets nobody throttled sooner" with scenarios {
  var log: List<Text> = [
    "01,boost,aurora/fx/ann,3,2027-01-03",
    "01,boost,aurora/fx,4,2027-01-04",
    "01,job,aurora/fx/ann,1007,",
    "02,extend,aurora/fx/ann,,2027-01-04",
  ]
  for day in 2..=12 { log.push("{day.zero_pad(2)},job,aurora/fx/ann,100,") }
  with_two_shows(() => {
    expect rows_on("01-05", log)[2] == "ann repaying 1,000 0 1,000 7"
    expect rows_on("01-07", log)[2] == "ann repaying 1,000 0 1,000 7"
    expect rows_on("01-08", log)[2] == "ann throttled 1,001 0 1,000 6 2027-01-09"
    expect rows_on("01-11", log)[2] == "ann throttled 1,004 0 1,000 0 2027-01-12"
  })
}

test "loans are joined only if they were granted and extended together" with scenarios {
  // Ann has a boost of 3, and borrows that and 4 more. She owes this on the 5th and the 8th.
  (events, owed) = each(
    ("01,boost,aurora/fx,4,2027-01-03", ["5", "2"]),
    (
      "01,boost,aurora/fx,4,2027-01-03 02,extend,aurora/fx/ann,,2027-01-04 "
        + "02,extend,aurora/fx,,2027-01-04",
      ["7", "6"],
    ),
    ("01,boost,aurora/fx/ann,4,2027-01-03 02,extend,aurora/fx/ann,,2027-01-04", ["6", "3"]),

    // One extension moves both, but they were granted with different deadlines.
    ("01,boost,aurora/fx/ann,4,2027-01-02 02,extend,aurora/fx/ann,,2027-01-04", ["7", "6"]),

    // They have one holder and the same deadlines, but the first extension moved only one.
    (
      "01,extend,aurora/fx/ann,,2027-01-04 01,boost,aurora/fx/ann,4,2027-01-03 "
        + "01,extend,aurora/fx/ann,,2027-01-04",
      ["7", "6"],
    ),
  )

  var log: List<Text> = ["01,boost,aurora/fx/ann,3,2027-01-03", "01,job,aurora/fx/ann,1007,"]
  for event in events.words() { log.push(event) }
  with_two_shows(() => {
    expect rows_on("01-05", log)[2].ends_with(" {owed[0]}")
    expect rows_on("01-08", log)[2].ends_with(" {owed[1]}")
  })
}

test "what one boost lends before and after an extension is repaid as one" with scenarios {
  with_two_shows(() => {
    log: List<Text> = [
      "01,boost,aurora/fx/ann,7,2027-01-03",
      "01,job,aurora/fx/ann,1003,",
      "02,extend,aurora/fx/ann,,2027-01-04",
      "02,job,aurora/fx/ann,104,",
    ]
    expect rows_on("01-05", log)[2] == "ann repaying 730 0 1,000 6"
    expect rows_on("01-08", log)[2] == "ann repaying 534 0 1,000 3"
  })
}

test "each kind of bad extension is explained, with its line" with scenarios {
  no_boost = "has no open boost of its own with an earlier deadline"
  (event, message) = each(
    ("04,extend,aurora/fx,,2027-01-06", `"aurora/fx" ` + no_boost),
    ("02,extend,aurora/fx,,2027-01-03", `"aurora/fx" ` + no_boost),
    ("02,extend,aurora/fx,,2027-01-02", `"aurora/fx" ` + no_boost),
    ("02,extend,aurora,,2027-01-06", `"aurora" ` + no_boost),
    ("02,extend,aurora/fx/ann,,2027-01-06", `"aurora/fx/ann" ` + no_boost),
    ("02,extend,aurora/paint,,2027-01-06", `"aurora/paint" isn't in the studio`),
    ("02,extend,aurora/fx,,2027-01-06\n2027-01-02,leave,aurora/fx,,", `"aurora/fx" has left`),
    ("02,extend,aurora/fx,0,2027-01-06", "an extension has no units"),
    ("02,extend,aurora/fx,,", "an extension needs a deadline"),
    ("02,extend,,,2027-01-06", "an extension needs a who"),
  )

  with_two_shows(() => {
    expect run_two_shows([fx_boost, event], on: "01-04") == refusal(1, "-: line 3: {message}")
  })
}
