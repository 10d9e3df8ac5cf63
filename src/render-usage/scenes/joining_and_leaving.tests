// Newcomers, leavers and those who come back.
import server/scenarios
import ./fixtures { rows_on, with_two_shows }

test "a newcomer is listed last, and may render on the day they join" with scenarios {
  with_two_shows(() => {
    expect rows_on("01-01", ["01,job,aurora/fx/dee,1200,", "01,join,aurora/fx/dee,2,"])[1..5] == [
      "fx normal 1,200 0 2,000 0",
      "ann normal 0 0 950 0",
      "bo normal 0 0 950 0",
      "dee throttled 1,200 0 1,000 0 2027-01-03",
    ]
  })
}

test "a name may have a space inside it" with scenarios {
  with_two_shows(() => {
    expect rows_on("01-01", ["01,join,aurora/fx/mary jo,1,"])[4] == "mary jo normal 0 0 660 0"
  })
}

test "a leaver's late job and debt still count in their team" with scenarios {
  with_two_shows(() => {
    log: List<Text> = [
      "01,boost,aurora/fx,5000,2027-01-03",
      "01,job,aurora/fx/ann,1700,",
      "02,leave,aurora/fx/ann,,",
      "03,job,aurora/fx/ann,200,",
    ]
    expect rows_on("01-03", log)[2..4] == ["ann left 1,010 0 810 700", "bo boosted 0 0 2,000 0"]
    expect rows_on("01-04", log)[1..3]
      == ["fx repaying 1,009 0 2,000 600", "ann left 1,009 0 729 600"]
  })
}

test "a show returns with its totals, and with the members who join again" with scenarios {
  with_two_shows(() => {
    log: List<Text> = [
      "01,job,aurora/fx/ann,1500,",
      "02,leave,aurora,,",
      "03,join,aurora,1,",
      "03,join,aurora/fx,1,",
      "03,join,aurora/fx/ann,1,",
    ]
    expect rows_on("01-02", log)[..5] == [
      "aurora left 1,350 0 1,800 0",
      "fx left 1,350 0 1,800 0",
      "ann left 1,350 0 900 0",
      "bo left 0 0 900 0",
      "brine normal 0 0 4,000 0",
    ]
    expect rows_on("01-03", log)[..5] == [
      "aurora normal 1,215 0 2,000 0",
      "fx normal 1,215 0 2,000 0",
      "ann normal 1,215 0 2,000 0",
      "bo left 0 0 810 0",
      "brine normal 0 0 3,800 0",
    ]
  })
}

test "a job on the day of leaving can throttle the team" with scenarios {
  with_two_shows(() => {
    log: List<Text> = [
      "01,job,aurora/fx/ann,1000,",
      "01,job,aurora/fx/bo,1000,",
      "02,job,aurora/fx/ann,100,",
      "02,leave,aurora/fx/ann,,",
      "02,job,aurora/fx/bo,200,",
    ]
    expect rows_on("01-02", log)[1] == "fx throttled 2,100 0 2,000 0 2027-01-03"
    expect rows_on("01-02", log)[3] == "bo normal 1,100 0 2,000 0"
  })
}

test "someone who moves leaves their usage with the old team" with scenarios {
  with_two_shows(() => {
    log: List<Text> = [
      "01,job,aurora/fx/ann,5000,", "02,leave,aurora/fx/ann,,", "02,join,brine/comp/ann,1,",
    ]
    expect rows_on("01-02", log)[1] == "fx throttled 4,500 0 2,000 0 2027-01-10"
    expect rows_on("01-02", log)[6..] == ["cy normal 0 0 1,900 0", "ann normal 0 0 1,000 0"]
  })
}
