// Imports whose input is cut off, rewritten or slow to come.
import sim
import server/scenarios { run_command, start_command, write_file }
import ./sample_tool {
  during_turn, output_of, refused, state, store_two_full_leaves, wide_lines, with_tool,
}

test "an import that was cut off stores nothing, so the whole of it can follow" with scenarios {
  no_newline = refused(1, "line 2: it has no newline and may be cut off, so nothing was imported")
  with_tool(() => {
    expect run_command("import db", input: "1\t1\thello\n1\t2\tsee you ") == no_newline
    whole = "1\t1\thello\n1\t2\tsee you at noon\n"
    expect output_of("import db", whole) == "stored 2 messages, skipped 0 already there\n"

    // This last line repeats a stored message.
    write_file("more.tsv", "1\t3\tfine\n1\t1\thello")
    expect run_command("import db more.tsv") == no_newline
    expect output_of("scan db") == whole
  })
}

// It may be cut inside a mark, a number, an escape, a character or a line ending.
const uncut = "\u{feff}1\t10\tcafé\r\n1\t20\t\n1\t30\ta\\x41\\n\n"
const uncut_scan: List<Text> = ["1\t10\tcafé\n", "1\t20\t\n", "1\t30\taA\\n\n"]

test "wherever its input is cut, an import only stores lines whose ends it saw" with scenarios {
  given = uncut.bytes[..each(0..=uncut.size)]
  (command, line_count) = (each("import db", "import db in"), given.count(byte => byte == '\n'))
  with_tool(() => {
    write_file("in", given)
    outcome = run_command(command, input: given)
    if given.is_empty() or given.ends_with("\n") {
      expect outcome.exit_code == 0 and output_of("scan db") == uncut_scan[..line_count].join("")
    } else {
      expect outcome.exit_code == 1 and outcome.stdout == "" and output_of("scan db") == ""
      expect outcome.stderr.contains("line {line_count + 1}: it has no newline")
    }

    _ = output_of("import db", uncut)
    expect output_of("scan db") == uncut_scan.join("")
  })
}

// Lines of one length, whose texts are all of one letter. A hundred take several reads.
fn version(letter: Str, count: Size = 100) -> Text {
  List.filled_by(count, i => "1\t{1000 + i}\t{letter.repeat(70)}\n").join("")
}

test "an import whose file is rewritten while it waits for its turn stores nothing" with scenarios {
  with_tool(() => {
    _ = output_of("import db", wide_lines(2, List.filled_by(160, i => i)))
    write_file("in", version("a"))
    waiting = during_turn("check db", () => {
      started = start_command("import db in")
      expect started.wait_for_exit(1s) is none
      write_file("in", version("b", 300))
      started
    })

    expect waiting.wait_for_exit(1m) == 2 and output_of("scan db -c 1") == ""
  })
}

// The simulated disk's times don't change here, as with a rewrite within one tick of its clock.
test "whenever its file is rewritten, an import stores one whole version or exits with 2"
    with scenarios {
  set_time_limit(120s)
  first = version("a")
  second = each(
    version("b"),
    version("b", 300),
    version("b", 70),
    version("a", 101),
    version("bc", 60),  // Its lines are longer, so a mix isn't even well formed.
    "",
  )

  (operation, last_operation) = (each(1..=80), 80)
  with_tool(() => {
    _ = output_of("import db")
    write_file("in", first)
    (outcome, rewrite) = sim.pause_at_file_operation(
      operation,
      1m,
      () => run_command("import db in"),
      _ => write_file("in", second),
    )

    expect operation < last_operation or rewrite is none
    stored = output_of("scan db")
    if outcome.exit_code == 0 {
      expect stored == first or stored == second
    } else {
      expect outcome.exit_code == 2 and stored == "" and rewrite is not none
    }
  })
}

test "a file or a pipe may have a byte-order mark, and CR LF" with scenarios {
  marked = "\u{feff}1\t1\tone\r\n1\t2\t\u{feff}two\r\n"
  with_tool(() => {
    write_file("in", marked)
    _ = output_of("import from_file in") + output_of("import from_pipe", marked)
    for folder in ["from_file", "from_pipe"] {
      expect output_of("scan {folder}") == "1\t1\tone\n1\t2\t\u{feff}two\n"
    }
  })
}

// The other command might be what it's waiting for.
test "an import that waits for its input keeps no other command waiting" with scenarios {
  other = each(state + ["get db 1 10", "report db", "add db 3 1 hi", "import db", "delete db -c 1"])

  // The largest is more than an import keeps in memory.
  input = wide_lines(2, List.filled_by(each(1, 1200), i => i))
  given = each(0, input.size - 10, input.size)
  with_tool(() => {
    store_two_full_leaves()
    waiting = start_command("import db")
    waiting.type_text(input[..given])
    expect waiting.wait_for_exit(1s) is none
    expect start_command(other, piped_input: "").wait_for_exit(1m) == 0

    waiting.type_text(input[given..])
    waiting.close_input()
    expect waiting.wait_for_exit(1m) == 0 and output_of("scan db -c 2") == input
  })
}
