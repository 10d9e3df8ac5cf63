// The command's arguments and output.
import server/scenarios { CommandResult, run_command }
import ./fixtures { aurora_row, example_events, example_report, header, refusal, with_example }

test "the example is reported as of its latest event" with scenarios {
  with_example(() => {
    expect run_command("studio log") == CommandResult { stdout: example_report }
    expect run_command("studio -", input: example_events).stdout == example_report
  })
}

test "a relapse is shown, and so is a recovery past the end of the calendar" with scenarios {
  with_example(() => {
    log = header
      + "2027-01-01,boost,aurora,900000,9999-12-31\n2027-01-01,job,aurora/fx/cy,921000,\n"
    expect aurora_row("studio -", input: log)
      == "aurora throttled 21,000 0 20,000 900,000 2027-01-02, for good after 9999-12-31"
  })
}

test "a missing file or a wrong option exits with 2" with scenarios {
  with_example(() => {
    expect run_command("studio x") == refusal(2, `"x": no such file or folder`)
    expect run_command("studio log --on soon").exit_code == 2
  })
}
