// These tests run the real main on a simulated machine.
import server/scenarios { CommandResult, run_command, start_command, write_file }

fn with_tool(scene: fn()) { scenarios.run(main, autostart: false, scene) }

// Runs a command that has to succeed, and returns what it printed.
fn output_of(arguments: Str, input: Str = "") -> Text {
  outcome = run_command(arguments, input: input)
  expect outcome.exit_code == 0 and outcome.stderr == ""
  outcome.stdout
}

fn refused(exit_code: u8, message: Str) -> CommandResult {
  CommandResult { exit_code, stderr: "splits: {message}\n" }
}

const chat = "7\t30\tlate\n2\t-5\ttwo\\nlines\n7\t10\tearly\n7\t20\t\n"

test "messages come back in key order" with scenarios {
  with_tool(() => {
    expect output_of("import db", chat) == "stored 4 messages, skipped 0 already there\n"
    expect output_of("add db -1 15 'a\\b c'") == ""
    expect output_of("scan db")
      == "-1\t15\ta\\\\b c\n2\t-5\ttwo\\nlines\n7\t10\tearly\n7\t20\t\n7\t30\tlate\n"
    expect output_of("scan db -c 7 --from 20") == "7\t20\t\n7\t30\tlate\n"
    expect output_of("scan db -c 7 --to 19") == "7\t10\tearly\n"
    expect output_of("scan db -c 7 --from 30 --to 10") == "" and output_of("scan db -c 3") == ""
    expect output_of("get db 2 -5") == "2\t-5\ttwo\\nlines\n"
    expect run_command("get db 2 5") == refused(1, "conversation 2 at time 5 has no message")
  })
}

test "an import can be run again, and its file needs no last newline" with scenarios {
  with_tool(() => {
    write_file("in", chat + "9\t9\tnew")
    _ = output_of("import db", chat)
    expect output_of("import db in") == "stored 1 message, skipped 4 already there\n"
    expect output_of("import db in") == "stored 0 messages, skipped 5 already there\n"
  })
}

test "a refused command stores nothing" with scenarios {
  with_tool(() => {
    _ = output_of("import db", chat)
    before = output_of("scan db")
    taken = "conversation 7 at time 10 already has another message"
    expect run_command("add db 7 10 other") == refused(1, taken)
    expect run_command("import db", input: "1\t1\tfine\n7\t10\tother\n")
      == refused(1, "line 2: {taken}, so nothing was imported")
    expect run_command("import db", input: "1\t1\tfine\n1\tnoon\thi\n")
      == refused(1, "line 2: the time isn't a 64-bit whole number, so nothing was imported")
    expect output_of("scan db") == before
  })
}

test "a wrong command line or a missing file exits with 2" with scenarios {
  with_tool(() => {
    expect run_command("import db in") == refused(2, "in: no such file or folder")
    expect run_command("scan db") == refused(2, "db/: no such file or folder")
    expect run_command("scan db --from 3").stderr.contains("--from and --to need --conversation")
    expect run_command("add db ann 1 hi").exit_code == 2
    expect output_of("--help").contains("usage")
  })
}

test "a reader that goes away ends a scan with 141" with scenarios {
  with_tool(() => {
    _ = output_of("import db", chat)
    process = start_command("scan db")
    process.close_output()
    expect process.wait_for_exit(1m) == 141
  })
}
