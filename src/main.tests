// These tests run the real main on a simulated machine.
import server/scenarios { CommandResult, run_command, write_file }

const example_studio: Str = embed "../example/studio.json"
const example_events: Str = embed "../example/events.csv"
const example_report: Str = embed "../example/report.txt"
const header = "date,event,who,units,deadline\n"

fn with_example(scene: fn()) {
  scenarios.run(
    main,
    autostart: false,
    files: [("studio", example_studio), ("log", example_events)],
    scene,
  )
}

fn refusal(exit_code: u8, message: Str) -> CommandResult {
  CommandResult { exit_code, stderr: "render-usage: {message}\n" }
}

// The words of the report's row for the show aurora.
fn aurora_row(arguments: Str, input: Str = "") -> Text {
  run_command(arguments, input: input).stdout.lines()[3].words().list().join(" ")
}

test "the example is reported as of its latest event" with scenarios {
  with_example(() => {
    expect run_command("studio log") == CommandResult { stdout: example_report }
    expect run_command("studio -", input: example_events).stdout == example_report
  })
}

test "--on reports an earlier or a later day" with scenarios {
  with_example(() => {
    expect aurora_row("studio log --on 2027-01-03") == "aurora normal 0 0 20,000 0"
    expect aurora_row("studio log --on 2027-01-04") == "aurora normal 7,500 0 20,000 1,500"
    expect aurora_row("studio log --on 2027-01-09") == "aurora repaying 17,548 0 20,000 1,400"
  })
}

test "a relapse is shown, and so is a recovery past the end of the calendar" with scenarios {
  with_example(() => {
    log = header
      + "2027-01-01,boost,aurora,900000,9999-12-31\n2027-01-01,job,aurora/fx/cy,921000,\n"
    expect aurora_row("studio -", input: log)
      == "aurora throttled 21,000 0 20,000 900,000 2027-01-02, for good after 9999-12-31"
  })
}

test "a mistake in a file exits with 1, and names the file" with scenarios {
  with_example(() => {
    expect run_command("studio -", input: header + "2027-01-01,job,x,1,")
      == refusal(1, `-: line 2: "x" isn't in the studio`)
    expect run_command("studio -", input: header)
      == refusal(1, "-: it has no events, so --on has to give the day")

    write_file("log", [u8(0xff)])
    expect run_command("studio log") == refusal(1, "log: it isn't UTF-8")

    write_file("studio", example_studio.replace(`"bo"`, `"ann"`))
    expect run_command("studio log") == refusal(1, `studio: "aurora/lighting/ann" is listed twice`)

    write_file("studio", example_studio.replace(`"bo"`, `"b/o"`))
    expect run_command("studio log")
      == refusal(1, `studio: "shows[0].departments[0].people[1].name": can't be empty or have a /`)
  })
}

test "a missing file or a wrong option exits with 2" with scenarios {
  with_example(() => {
    expect run_command("studio x") == refusal(2, `"x": no such file or folder`)
    expect run_command("studio log --on soon").exit_code == 2
  })
}
