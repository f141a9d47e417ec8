// Whole commands, with a kill, a power cut or a disk fault at each file operation.
import sim
import server/scenarios {
  check_all_or_nothing, kill, read_file_bytes, remove_file, run_command, write_file,
}
import ./sample_tool { output_of, state, store_two_full_leaves, wide_lines, with_tool }

// Kills a command as soon as its journal appears.
fn kill_in_commit(command: Str) {
  for operation in 1..100 {
    _ = sim.pause_at_file_operation(operation, 1m, () => run_command(command), _ => kill())

    if read_file_bytes("db/journal") is not none { return }
  }

  panic("it never committed")
}

const every_command: List<Text> = [
  "check db",
  "scan db",
  "get db 1 20",
  "report db",
  "leaves db",
  "add db 2 1 hi",
  "import db",
  "delete db -c 1",
  "delete db -c 1 --print",
]

test "a backup that's restored after a crash is refused until the journal is gone" with scenarios {
  messages = wide_lines(1, List.filled_by(40, i => i))
  with_tool(() => {
    _ = output_of("import db", messages)
    backup = read_file_bytes("db/pages") else panic("it was just made")
    _ = output_of("delete db --to 9")
    kill_in_commit("delete db --from 30")
    write_file("db/pages", backup)

    journal = read_file_bytes("db/journal")
    for command in every_command {
      outcome = run_command(command)
      expect outcome.exit_code == 3 and outcome.stdout == ""
      expect read_file_bytes("db/pages") == backup and read_file_bytes("db/journal") == journal
    }

    remove_file("db/journal")
    expect output_of("scan db") == messages
  })
}

test "a three-page change is all or nothing, whatever fails" with scenarios {
  with_tool(() => {
    store_two_full_leaves()
    check_all_or_nothing("import db", input: wide_lines(1, [15]), reads: state)
    expect output_of("report db").contains("two pages into three           1")
    expect output_of("scan db") == wide_lines(1, [0, 10, 15, 20, 30, 40, 50, 60, 70])
  })
}

test "an import with every kind of change is all or nothing" with scenarios {
  with_tool(() => {
    store_two_full_leaves()
    _ = output_of("add db 3 1 {"y".repeat(2000)}")
    input = wide_lines(1, [15, 16, 17, 5])
      + wide_lines(2, List.filled_by(12, i => -i))
      + "3\t2\t{"z".repeat(5000)}\n"
    check_all_or_nothing("import db", input: input, reads: state)
  })
}

// Long texts that share a page, beside three leaves of wide messages.
fn store_every_kind() {
  long = List.filled_by(3, i => "2\t{15 * i}\t{"y".repeat(3000)}\n").join("")
  _ = output_of("import db", wide_lines(1, List.filled_by(12, i => 10 * i)) + long)
}

test "a delete that frees every kind of page is all or nothing" with scenarios {
  with_tool(() => {
    store_every_kind()
    check_all_or_nothing("delete db --from 10 --to 100", reads: state)
    expect output_of("scan db") == wide_lines(1, [0, 110]) + "2\t0\t{"y".repeat(3000)}\n"
  })
}

test "an import into free pages is all or nothing" with scenarios {
  with_tool(() => {
    store_every_kind()
    _ = output_of("delete db --from 10 --to 100")
    input = wide_lines(1, [1, 2, 3, 4]) + "3\t2\t{"z".repeat(20_000)}\n"
    check_all_or_nothing("import db", input: input, reads: state)
  })
}

test "a delete that prints is all or nothing" with scenarios {
  with_tool(() => {
    store_every_kind()
    check_all_or_nothing("delete db --from 10 --to 100 --print", reads: state)
    expect output_of("scan db") == wide_lines(1, [0, 110]) + "2\t0\t{"y".repeat(3000)}\n"
  })
}

test "whatever fails, a message that delete --print has taken has been printed" with scenarios {
  with_tool(() => {
    store_every_kind()
    (before, chosen) = (output_of("scan db"), output_of("scan db -c 2"))
    outcome = simulate(() => run_command("delete db -c 2 --print"))
    after = output_of("scan db")
    if after == before {
      expect outcome.exit_code != 0 and chosen.starts_with(outcome.stdout)
    } else {
      expect outcome.stdout == chosen and after + chosen == before
    }
  })
}

test "a failure while an archive is created doesn't stop the next try" with scenarios {
  with_tool(() => {
    first_try = simulate(() => run_command("import db", input: wide_lines(1, [1, 2, 3, 4, 5])))
    stored = output_of("import db", wide_lines(1, [1, 2, 3, 4, 5]))
    expect stored == "stored 0 messages, skipped 5 already there\n"
      or (first_try.exit_code != 0 and stored == "stored 5 messages, skipped 0 already there\n")
    expect output_of("scan db") == wide_lines(1, [1, 2, 3, 4, 5])
  })
}
