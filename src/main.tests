// The command line, and the exit codes.
import server/scenarios { CommandResult, read_file_bytes, run_command, write_file }
import ./sample_tool { chat, output_of, printed, refused, with_tool }

test "a wrong command line or a missing file exits with 2" with scenarios {
  with_tool(() => {
    expect run_command("import db in") == refused(2, "in: no such file or folder")
    expect run_command("scan db") == refused(2, "db: no such file or folder")
    expect run_command("add db ann 1 hi").exit_code == 2
    expect output_of("--help").contains("usage")
  })
}

test "a text that asks for help isn't taken for a stored message" with scenarios {
  text = each("-h", "--help")
  with_tool(() => {
    outcome = run_command("add db 1 1 {text}")
    expect outcome.exit_code == 2 and outcome.stderr.contains("write -- before")
    expect output_of("add db 1 1 -- {text}") == "" and output_of("scan db") == "1\t1\t{text}\n"
    expect output_of("add --help").contains("usage")
  })
}

// The command line gives these a meaning of their own.
const special_texts: List<Text> = ["--", "-h", "-help", "--help"]

const text_parts: List<Text> = ["", "-", "--", "h", "help", "c", "1", "_", "=", " ", "é"]

test "add stores its text as it was given, or else fails" with scenarios {
  text = each("", "-", "--") + each(text_parts) + each(text_parts)
  with_tool(() => {
    outcome = run_command("add db 1 1 '{text}'")
    if special_texts.has(text) {
      expect outcome.exit_code == 2
      _ = output_of("add db 1 1 -- '{text}'")
    } else {
      expect outcome == CommandResult {}
    }

    expect output_of("scan db") == "1\t1\t{text}\n"
  })
}

const four = "1\t1\ta\n1\t9\tb\n2\t1\tc\n2\t9\td\n"

test "an option that's given twice is refused, and nothing is printed or deleted" with scenarios {
  command = each("scan db", "delete db", "delete db --print")
  options = each(
    "--to 5 --to 100",
    "--to=5 --to 5",
    "-c 1 -c 2",
    "-c1 -c1",
    "-c 1 --conversation 2",
    "--from 9 -c 2 --from 9",
  )

  with_tool(() => {
    _ = output_of("import db", four)
    outcome = run_command("{command} {options}")
    expect outcome.exit_code == 2 and outcome.stdout == "" and outcome.stderr.contains("twice")
    expect output_of("scan db") == four
  })
}

test "different options come in any order, and --print may be repeated" with scenarios {
  again = each("", " --print")
  with_tool(() => {
    write_file("in.tsv", four)
    expect output_of("import db in.tsv") == "stored 4 messages, skipped 0 already there\n"
    expect run_command("delete db --to 5 --print -c 2 --from 1{again}")
      == printed("2\t1\tc\n", "1 message")
    expect output_of("import db in.tsv") == "stored 1 message, skipped 3 already there\n"
  })
}

test "a delete with no option or no archive creates nothing" with scenarios {
  print = each("", " --print")
  with_tool(() => {
    expect run_command("delete db{print}").exit_code == 2
    expect run_command("delete db -c 1{print}") == refused(2, "db: no such file or folder")
    expect run_command("scan db") == refused(2, "db: no such file or folder")

    write_file("db/notes", "this folder isn't an archive")
    expect run_command("delete db -c 1{print}") == refused(2, "db/pages: no such file or folder")
    expect read_file_bytes("db/pages") is none
  })
}

test "each command that meets damage exits with 3" with scenarios {
  with_tool(() => {
    _ = output_of("import db", chat)
    expect output_of("check db") == "ok: 4 messages in 2 pages\n"

    var contents = read_file_bytes("db/pages") else panic("it was just made")
    contents[5000] ^= 1
    write_file("db/pages", contents)
    for command in [
      "check db",
      "scan db",
      "get db 7 10",
      "report db",
      "add db 1 1 hi",
      "delete db -c 7",
      "delete db -c 7 --print",
    ] {
      expect run_command(command) == refused(3, "page 1 is damaged: its checksum is wrong")
    }
  })
}
