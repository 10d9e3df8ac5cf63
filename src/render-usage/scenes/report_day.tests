// Which day is reported, and what becomes of the events after it.
import server/scenarios { run_command }
import ./fixtures {
  aurora_row, header, refusal, rows_of, run_two_shows, warning, with_example, with_two_shows,
}

const big_job: Text = "01,job,aurora/fx/ann,5000,"
const cy_leaves: Text = "31,leave,brine/comp/cy,,"

test "--on reports an earlier or a later day" with scenarios {
  with_example(() => {
    expect aurora_row("studio log --on 2027-01-03") == "aurora normal 0 0 20,000 0"
    expect aurora_row("studio log --on 2027-01-04") == "aurora normal 7,500 0 20,000 1,500"
    expect aurora_row("studio log --on 2027-01-09") == "aurora repaying 17,548 0 20,000 1,400"
  })
}

test "an event after the --on day has to be well formed, but may name anyone" with scenarios {
  with_example(() => {
    arguments = "studio - --on 2027-01-01"
    expect aurora_row(arguments, input: header + "2027-01-02,job,x,1,")
      == "aurora normal 0 0 20,000 0"
    expect run_command(arguments, input: header + "2027-01-02,boost,x,1,")
      == refusal(1, "-: line 2: a boost needs a deadline")
  })
}

test "a planned change doesn't hide today's throttles" with scenarios {
  with_two_shows(() => {
    today = run_two_shows([big_job, cy_leaves])
    expect today.stdout.starts_with("Standings on 2027-01-01\n")
    expect rows_of(today)[2] == "ann throttled 5,000 0 1,000 0 2027-01-17"
    expect rows_of(today)[6] == "cy normal 0 0 2,000 0"
    expect today.exit_code == 0 and today.stderr == warning("2027-01-31")

    later = run_two_shows([big_job, cy_leaves], on: "01-31")
    expect rows_of(later)[2] == "ann normal 208 0 1,000 0"
    expect rows_of(later)[6] == "cy left 0 0 1,800 0"
    expect later.exit_code == 0 and later.stderr == ""
  })
}

test "a bad planned change is refused, unless --on gives an earlier day" with scenarios {
  with_two_shows(() => {
    log: List<Text> = [big_job, "31,leave,brine/comp/zed,,"]
    expect run_two_shows(log) == refusal(1, `-: line 3: "brine/comp/zed" isn't in the studio`)
    expect run_two_shows(log, on: "01-01").stderr == warning("2027-01-31")

    // Each is judged by the studio that the ones before it leave.
    expect run_two_shows([big_job, cy_leaves, "30,leave,brine,,"])
      == refusal(1, `-: line 3: "brine/comp/cy" has left`)
  })
}

test "the warning gives the earliest change that isn't counted" with scenarios {
  (on, row, from) = each(
    ("01-04", "ann throttled 3,645 0 1,000 0 2027-01-17", "2027-01-05"),
    ("01-05", "ann throttled 3,280 0 920 0 2027-01-30", "2027-01-31"),
  )

  with_two_shows(() => {
    found = run_two_shows([big_job, cy_leaves, "05,share,aurora/fx/bo,9,"], on)
    expect rows_of(found)[2] == row
    expect found.exit_code == 0 and found.stderr == warning(from)
  })
}

test "a change on the report's day counts" with scenarios {
  with_two_shows(() => {
    found =
      run_two_shows([big_job, "02,boost,aurora/fx/ann,500,2027-01-03", "02,join,aurora/fx/dee,2,"])
    expect found.stdout.starts_with("Standings on 2027-01-02\n") and found.stderr == ""
    expect rows_of(found)[2] == "ann boosted 4,500 0 950 0"
    expect rows_of(found)[4] == "dee normal 0 0 1,000 0"
  })
}

test "a log of changes alone is reported as of the latest" with scenarios {
  with_two_shows(() => {
    found = run_two_shows(["02,share,aurora/fx/ann,3,", "05,leave,aurora/fx/bo,,"])
    expect found.stdout.starts_with("Standings on 2027-01-05\n") and found.stderr == ""
  })
}

test "a job with a mistyped year becomes the report's day, with no warning" with scenarios {
  with_two_shows(() => {
    log = header + "2027-01-{big_job}\n2072-01-02,job,aurora/fx/bo,5,\n"
    latest = run_command("studio -", input: log)
    expect latest.stdout.starts_with("Standings on 2072-01-02\n") and latest.stderr == ""
    expect rows_of(latest)[2] == "ann normal 0 0 1,000 0"

    meant = run_command("studio - --on 2027-01-01", input: log)
    expect rows_of(meant)[2] == "ann throttled 5,000 0 1,000 0 2027-01-17" and meant.stderr == ""
  })
}
