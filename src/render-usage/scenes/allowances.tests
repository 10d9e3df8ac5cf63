// How allowances follow a new share or capacity.
import server/scenarios
import ./fixtures { rows_on, with_two_shows }

test "a cut comes in gradually, and leaves earlier days alone" with scenarios {
  with_two_shows(() => {
    log: List<Text> = [
      "01,job,aurora/fx/ann,1000,", "02,share,brine,3,", "02,job,aurora/fx/ann,50,",
    ]
    expect rows_on("01-01", log) == rows_on("01-01", log[..1])
    expect rows_on("01-02", log).has("ann normal 950 0 950 0")
    expect rows_on("01-02", log).has("aurora normal 950 0 1,900 0")
    expect rows_on("01-02", log).has("brine normal 0 0 3,000 0")
    expect rows_on("01-03", log).has("ann normal 855 0 905 0")
    expect rows_on("01-03", log).has("aurora normal 855 0 1,810 0")
    expect rows_on("02-13", log).has("ann normal 7 0 500 0")
    expect rows_on("02-13", log).has("aurora normal 7 0 1,007 0")
  })
}

test "a raise counts at once, unless it's undone the same day" with scenarios {
  with_two_shows(() => {
    log: List<Text> = ["01,job,aurora/fx/ann,1400,", "02,share,aurora/fx/ann,3,"]
    expect rows_on("01-02", log)[2..4] == ["ann normal 1,260 0 1,500 0", "bo normal 0 0 950 0"]
    expect rows_on("01-02", log + ["02,share,aurora/fx/ann,1,"])[2..4]
      == ["ann throttled 1,260 0 1,000 0 2027-01-05", "bo normal 0 0 1,000 0"]
  })
}

test "a forecast follows a falling allowance" with scenarios {
  with_two_shows(() => {
    log: List<Text> = ["01,job,aurora/fx/ann,1500,", "02,capacity,,100,"]
    expect rows_on("01-01", log)[2] == "ann throttled 1,500 0 1,000 0 2027-01-05"
    expect rows_on("01-02", log)[2] == "ann throttled 1,350 0 925 0 2027-01-12"
    expect rows_on("01-11", log)[2] == "ann throttled 520 0 509 0 2027-01-12"
    expect rows_on("01-12", log)[2] == "ann normal 468 0 483 0"
  })
}

test "a boost covers what's above a falling allowance" with scenarios {
  with_two_shows(() => {
    log: List<Text> = [
      "01,boost,aurora,5000,2027-01-05", "03,share,brine,3,", "04,job,aurora/fx/ann,1000,",
    ]
    expect rows_on("01-04", log)[2] == "ann boosted 905 0 905 95"
  })
}

test "a raise for one day lifts allowances for weeks" with scenarios {
  with_two_shows(() => {
    log: List<Text> = ["01,job,aurora/fx/ann,5000,", "02,capacity,,4000,", "03,capacity,,400,"]
    expect rows_on("01-03", log)[2] == "ann normal 4,050 0 9,100 0"
    expect rows_on("01-31", log)[2] == "ann normal 208 0 1,419 0"
  })
}

test "a team can be throttled when none of its members is" with scenarios {
  with_two_shows(() => {
    log: List<Text> = [
      "01,share,aurora/fx/ann,9,", "01,job,aurora/fx/ann,1800,", "01,job,aurora/fx/bo,900,",
    ]
    expect rows_on("01-01", log)[1..4] == [
      "fx throttled 2,700 0 2,000 0 2027-01-04",
      "ann normal 1,800 0 1,800 0",
      "bo normal 900 0 920 0",
    ]
  })
}
