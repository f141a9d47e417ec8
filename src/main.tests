// These tests run the real main on a simulated machine.
import sim
import system { FakeDisk, FakeStdout }
import tasks
import server/scenarios {
  CommandResult, check_all_or_nothing, check_concurrent, kill, read_file_bytes, remove_file,
  run_command, start_command, write_file,
}
import ./output
import ./tree

fn with_tool(scene: fn()) { scenarios.run(main, autostart: false, scene) }

// Runs a command that has to succeed, and returns what it printed.
fn output_of(arguments: Str, input: Str = "") -> Text {
  outcome = run_command(arguments, input: input)
  expect outcome.exit_code == 0 and outcome.stderr == ""
  outcome.stdout
}

fn refused(exit_code: u8, message: Str) -> CommandResult {
  CommandResult { exit_code, stderr: "splits: {message}\n" }
}

const chat = "7\t30\tlate\n2\t-5\ttwo\\nlines\n7\t10\tearly\n7\t20\t\n"

test "messages come back in key order" with scenarios {
  with_tool(() => {
    expect output_of("import db", chat) == "stored 4 messages, skipped 0 already there\n"
    expect output_of("add db -1 15 'a\\b c'") == ""
    expect output_of("scan db")
      == "-1\t15\ta\\\\b c\n2\t-5\ttwo\\nlines\n7\t10\tearly\n7\t20\t\n7\t30\tlate\n"
    expect output_of("scan db -c 7 --from 20") == "7\t20\t\n7\t30\tlate\n"
    expect output_of("scan db -c 7 --to 19") == "7\t10\tearly\n"
    expect output_of("scan db -c 7 --from 30 --to 10") == "" and output_of("scan db -c 3") == ""
    expect output_of("scan db --from 10 --to 15") == "-1\t15\ta\\\\b c\n7\t10\tearly\n"
    expect output_of("scan db --to 9") == "2\t-5\ttwo\\nlines\n"
    expect output_of("get db 2 -5") == "2\t-5\ttwo\\nlines\n"
    expect run_command("get db 2 5") == refused(1, "conversation 2 at time 5 has no message")
  })
}

test "every command agrees on an archive of negative times and escaped texts" with scenarios {
  history = "\u{feff}7\t-5\t-a\\x09b\\\\c\r\n7\t-6\t\\x41\\x1B\r\n"
    + "7\t-7\tx\n7\t-8\tx\n7\t-9\tx\n7\t-10\tx\n7\t-11\tx\n7\t-12\tx\n"
  taken = "conversation 7 at time -6 already has another message"
  with_tool(() => {
    expect output_of("add chat 7 -5 '-a\tb\\c'") == ""
    expect output_of("import chat", history) == "stored 7 messages, skipped 1 already there\n"
    expect run_command("import chat", input: "7\t4\tnew\n7\t-6\tother\n")
      == refused(1, "line 2: {taken}, so nothing was imported")
    expect run_command("get chat 7 4") == refused(1, "conversation 7 at time 4 has no message")
    expect output_of("delete chat --from -5 --to -12") == "deleted 0 messages\n"
    expect output_of("scan chat -c 7 --from -6") == "7\t-6\tA\\x1b\n7\t-5\t-a\\tb\\\\c\n"
    expect output_of("leaves chat")
      == "page\tfirst\tlast\tmessages\tfull\trun\n1\t7:-12\t7:-5\t8\t5.4%\tdescending\n"
    expect output_of("check chat") == "ok: 8 messages in 2 pages\n"
  })
}

test "an import can be run again" with scenarios {
  with_tool(() => {
    write_file("in", chat + "9\t9\tnew\n")
    _ = output_of("import db", chat)
    expect output_of("import db in") == "stored 1 message, skipped 4 already there\n"
    expect output_of("import db in") == "stored 0 messages, skipped 5 already there\n"
  })
}

test "an import that was cut off stores nothing, so the whole of it can follow" with scenarios {
  no_newline = refused(1, "line 2: it has no newline and may be cut off, so nothing was imported")
  with_tool(() => {
    expect run_command("import db", input: "1\t1\thello\n1\t2\tsee you ") == no_newline
    whole = "1\t1\thello\n1\t2\tsee you at noon\n"
    expect output_of("import db", whole) == "stored 2 messages, skipped 0 already there\n"

    // This last line repeats a stored message.
    write_file("more.tsv", "1\t3\tfine\n1\t1\thello")
    expect run_command("import db more.tsv") == no_newline
    expect output_of("scan db") == whole
  })
}

// It may be cut inside a mark, a number, an escape, a character or a line ending.
const uncut = "\u{feff}1\t10\tcafé\r\n1\t20\t\n1\t30\ta\\x41\\n\n"
const uncut_scan: List<Text> = ["1\t10\tcafé\n", "1\t20\t\n", "1\t30\taA\\n\n"]

test "wherever its input is cut, an import only stores lines whose ends it saw" with scenarios {
  given = uncut.bytes[..each(0..=uncut.size)]
  (command, line_count) = (each("import db", "import db in"), given.count(byte => byte == '\n'))
  with_tool(() => {
    write_file("in", given)
    outcome = run_command(command, input: given)
    if given.is_empty() or given.ends_with("\n") {
      expect outcome.exit_code == 0 and output_of("scan db") == uncut_scan[..line_count].join("")
    } else {
      expect outcome.exit_code == 1 and outcome.stdout == "" and output_of("scan db") == ""
      expect outcome.stderr.contains("line {line_count + 1}: it has no newline")
    }

    _ = output_of("import db", uncut)
    expect output_of("scan db") == uncut_scan.join("")
  })
}

// Lines of one length, whose texts are all of one letter. A hundred take several reads.
fn version(letter: Str, count: Size = 100) -> Text {
  List.filled_by(count, i => "1\t{1000 + i}\t{letter.repeat(70)}\n").join("")
}

// Calls `meanwhile` while a command on an archive of many leaves is paused in its turn.
fn during_turn<T>(command: Str, meanwhile: concurrent fn() -> T) -> T {
  (outcome, found) =
    sim.pause_at_file_operation(30, 1m, () => run_command(command), _ => meanwhile())
  expect outcome.exit_code == 0
  found else panic("it was paused")
}

test "an import whose file is rewritten while it waits for its turn stores nothing" with scenarios {
  with_tool(() => {
    _ = output_of("import db", wide_lines(2, List.filled_by(160, i => i)))
    write_file("in", version("a"))
    waiting = during_turn("check db", () => {
      started = start_command("import db in")
      expect started.wait_for_exit(1s) is none
      write_file("in", version("b", 300))
      started
    })

    expect waiting.wait_for_exit(1m) == 2 and output_of("scan db -c 1") == ""
  })
}

// The simulated disk's times don't change here, as with a rewrite within one tick of its clock.
test "whenever its file is rewritten, an import stores one whole version or exits with 2"
    with scenarios {
  set_time_limit(120s)
  first = version("a")
  second = each(
    version("b"),
    version("b", 300),
    version("b", 70),
    version("a", 101),
    version("bc", 60),  // Its lines are longer, so a mix isn't even well formed.
    "",
  )

  (operation, last_operation) = (each(1..=80), 80)
  with_tool(() => {
    _ = output_of("import db")
    write_file("in", first)
    (outcome, rewrite) = sim.pause_at_file_operation(
      operation,
      1m,
      () => run_command("import db in"),
      _ => write_file("in", second),
    )

    expect operation < last_operation or rewrite is none
    stored = output_of("scan db")
    if outcome.exit_code == 0 {
      expect stored == first or stored == second
    } else {
      expect outcome.exit_code == 2 and stored == "" and rewrite is not none
    }
  })
}

test "a file or a pipe may have a byte-order mark, and CR LF" with scenarios {
  marked = "\u{feff}1\t1\tone\r\n1\t2\t\u{feff}two\r\n"
  with_tool(() => {
    write_file("in", marked)
    _ = output_of("import from_file in") + output_of("import from_pipe", marked)
    for folder in ["from_file", "from_pipe"] {
      expect output_of("scan {folder}") == "1\t1\tone\n1\t2\t\u{feff}two\n"
    }
  })
}

test "a refused command stores nothing" with scenarios {
  with_tool(() => {
    _ = output_of("import db", chat)
    before = output_of("scan db")
    taken = "conversation 7 at time 10 already has another message"
    expect run_command("add db 7 10 other") == refused(1, taken)
    expect run_command("import db", input: "1\t1\tfine\n7\t10\tother\n")
      == refused(1, "line 2: {taken}, so nothing was imported")
    expect run_command("import db", input: "1\t1\tfine\n1\tnoon\thi\n")
      == refused(1, "line 2: the time isn't a 64-bit whole number, so nothing was imported")
    expect output_of("scan db") == before
  })
}

test "a wrong command line or a missing file exits with 2" with scenarios {
  with_tool(() => {
    expect run_command("import db in") == refused(2, "in: no such file or folder")
    expect run_command("scan db") == refused(2, "db: no such file or folder")
    expect run_command("add db ann 1 hi").exit_code == 2
    expect output_of("--help").contains("usage")
  })
}

test "a text that asks for help isn't taken for a stored message" with scenarios {
  text = each("-h", "--help")
  with_tool(() => {
    outcome = run_command("add db 1 1 {text}")
    expect outcome.exit_code == 2 and outcome.stderr.contains("write -- before")
    expect output_of("add db 1 1 -- {text}") == "" and output_of("scan db") == "1\t1\t{text}\n"
    expect output_of("add --help").contains("usage")
  })
}

// The command line gives these a meaning of their own.
const special_texts: List<Text> = ["--", "-h", "-help", "--help"]

const text_parts: List<Text> = ["", "-", "--", "h", "help", "c", "1", "_", "=", " ", "é"]

test "add stores its text as it was given, or else fails" with scenarios {
  text = each("", "-", "--") + each(text_parts) + each(text_parts)
  with_tool(() => {
    outcome = run_command("add db 1 1 '{text}'")
    if special_texts.has(text) {
      expect outcome.exit_code == 2
      _ = output_of("add db 1 1 -- '{text}'")
    } else {
      expect outcome == CommandResult {}
    }

    expect output_of("scan db") == "1\t1\t{text}\n"
  })
}

test "a delete takes what a scan with its options shows, and frees those keys" with scenarios {
  input = "-1\t20\tminus\n1\t-5\tearly\n1\t19\tbefore\n1\t20\tmy pin is 4711\n"
    + "1\t30\t{"long ".repeat(250)}\n1\t31\tafter\n2\t10\thello\n2\t40\tbye\n3\t25\talone\n"
  with_tool(() => {
    expect output_of("import db", input) == "stored 9 messages, skipped 0 already there\n"
    expect output_of("scan db --from 20 --to 25")
      == "-1\t20\tminus\n1\t20\tmy pin is 4711\n3\t25\talone\n"
    expect output_of("delete db --from 20 --to 30") == "deleted 4 messages\n"
    expect run_command("delete db") == refused(2, "delete needs --conversation, --from or --to")
    expect output_of("delete db -c 2 --to 10") == "deleted 1 message\n"
    expect output_of("delete db --conversation 3") == "deleted 0 messages\n"
    expect output_of("delete db --from 40 --to 19") == "deleted 0 messages\n"
    expect output_of("check db") == "ok: 4 messages in 3 pages\n"
    expect output_of("import db", "1\t19\tbefore\n1\t20\tmy pin is secret\n2\t10\thello\n")
      == "stored 2 messages, skipped 1 already there\n"
    expect output_of("scan db")
      == "1\t-5\tearly\n1\t19\tbefore\n1\t20\tmy pin is secret\n"
        + "1\t31\tafter\n2\t10\thello\n2\t40\tbye\n"
  })
}

fn printed(stdout: Str, count: Str) -> CommandResult {
  CommandResult { stdout, stderr: "deleted {count}\n" }
}

test "with --print it writes what it takes, and importing that brings it back" with scenarios {
  (escaped, long) = ("1\t20\ttwo\\nlines, a \\t and a \\\\\n", "3\t12\t{"long ".repeat(220)}end\n")
  input = "2\t10\tbye\n1\t30\tlater\n{escaped}-1\t15\t\n1\t9\tearly\n2\t21\tkept\n{long}"
  taken = "-1\t15\t\n{escaped}2\t10\tbye\n{long}"
  with_tool(() => {
    expect output_of("import db", input) == "stored 7 messages, skipped 0 already there\n"
    expect run_command("delete db --print")
      == refused(2, "delete needs --conversation, --from or --to")
    expect run_command("scan db --print").exit_code == 2
    expect run_command("delete db --from 10 --to 20 --print") == printed(taken, "4 messages")
    expect run_command("delete db --from 10 --to 20 --print") == printed("", "0 messages")
    expect run_command("delete db --print -c 1")
      == printed("1\t9\tearly\n1\t30\tlater\n", "2 messages")
    expect output_of("import db", taken) == "stored 4 messages, skipped 0 already there\n"
    expect output_of("delete db -c 3") == "deleted 1 message\n"
    expect output_of("scan db") == "-1\t15\t\n{escaped}2\t10\tbye\n2\t21\tkept\n"
  })
}

const four = "1\t1\ta\n1\t9\tb\n2\t1\tc\n2\t9\td\n"

test "an option that's given twice is refused, and nothing is printed or deleted" with scenarios {
  command = each("scan db", "delete db", "delete db --print")
  options = each(
    "--to 5 --to 100",
    "--to=5 --to 5",
    "-c 1 -c 2",
    "-c1 -c1",
    "-c 1 --conversation 2",
    "--from 9 -c 2 --from 9",
  )

  with_tool(() => {
    _ = output_of("import db", four)
    outcome = run_command("{command} {options}")
    expect outcome.exit_code == 2 and outcome.stdout == "" and outcome.stderr.contains("twice")
    expect output_of("scan db") == four
  })
}

test "different options come in any order, and --print may be repeated" with scenarios {
  again = each("", " --print")
  with_tool(() => {
    write_file("in.tsv", four)
    expect output_of("import db in.tsv") == "stored 4 messages, skipped 0 already there\n"
    expect run_command("delete db --to 5 --print -c 2 --from 1{again}")
      == printed("2\t1\tc\n", "1 message")
    expect output_of("import db in.tsv") == "stored 1 message, skipped 3 already there\n"
  })
}

test "a delete with no option or no archive creates nothing" with scenarios {
  print = each("", " --print")
  with_tool(() => {
    expect run_command("delete db{print}").exit_code == 2
    expect run_command("delete db -c 1{print}") == refused(2, "db: no such file or folder")
    expect run_command("scan db") == refused(2, "db: no such file or folder")

    write_file("db/notes", "this folder isn't an archive")
    expect run_command("delete db -c 1{print}") == refused(2, "db/pages: no such file or folder")
    expect read_file_bytes("db/pages") is none
  })
}

test "a reader that goes away ends a scan with 141" with scenarios {
  with_tool(() => {
    _ = output_of("import db", chat)
    process = start_command("scan db")
    process.close_output()
    expect process.wait_for_exit(1m) == 141
  })
}

// Lines for messages so wide that four of them fill a leaf.
fn wide_lines(conversation: Int, times: [Int]) -> Text {
  times.map(time => "{conversation}\t{time}\t{"x".repeat(990)}\n").join("")
}

test "a delete whose reader has gone deletes nothing" with scenarios {
  // The larger takes several batches.
  input = wide_lines(1, List.filled_by(each(1, 200), i => i))
  with_tool(() => {
    _ = output_of("import db", input)
    process = start_command("delete db -c 1 --print")
    process.close_output()
    expect process.wait_for_exit(1m) == 141 and output_of("scan db") == input
    expect run_command("delete db -c 1 --print").stdout == input and output_of("scan db") == ""
  })
}

test "the report replays the archive's own history with plain halving" with scenarios {
  with_tool(() => {
    // Halving leaves two behind at each split, so these 40 take 18 leaves of 2 and one of 4.
    _ = output_of("import db", wide_lines(1, List.filled_by(25, i => i)))
    _ = output_of("import db", wide_lines(1, List.filled_by(15, i => 25 + i)))
    expect output_of("report db") == """
      messages                        40
      pages of all kinds              12
      free pages                       0

      leaves
        in this archive               10  99.9% full
        with plain halving            19  52.6% full

      how room was made
        ascending splits               9
        descending splits              0
        shifts sideways                0
        two pages into three           0
        a lone page halved             0

      """

    // Backward, it leaves three behind, so the order of arrival has to count.
    _ = output_of("import back", wide_lines(1, List.filled_by(40, i => -i)))
    expect output_of("report back").contains("with plain halving            13  76.9% full")
  })
}

test "after a delete it replays what remains, and counts the free pages" with scenarios {
  with_tool(() => {
    _ = output_of("import db", wide_lines(1, List.filled_by(1240, i => i)))
    expect output_of("delete db --to 1199") == "deleted 1,200 messages\n"
    expect output_of("report db") == """
      messages                        40
      pages of all kinds             315
      free pages                     303

      leaves
        in this archive               10  99.9% full
        with plain halving            19  52.6% full

      how room was made
        ascending splits             309
        descending splits              0
        shifts sideways                0
        two pages into three           0
        a lone page halved             0

      """

    // These come back last, and backward.
    _ = output_of("delete db --to 1238")
    _ = output_of("import db", wide_lines(1, List.filled_by(39, i => 1238 - i)))
    expect output_of("report db").contains("with plain halving            13  76.9% full")
  })
}

test "the start of a run doesn't split the full pages that the last one left" with scenarios {
  is_by_conversation = each(true, false)
  input = List.filled_by(240, i => {
    (batch, position) = (i / 80, i % 80)
    (conversation, time) = if is_by_conversation {
      (1 + batch, 80 - position)
    } else {
      (1, 161 - 80 * batch + position)
    }

    "{conversation}\t{time}\t{"x".repeat(74)}\n"
  })

  with_tool(() => {
    expect output_of("import db", input.join(""))
      == "stored 240 messages, skipped 0 already there\n"
    expect output_of("report db") == """
      messages                       240
      pages of all kinds               8
      free pages                       0

      leaves
        in this archive                6  98.4% full
        with plain halving             9  65.6% full

      how room was made
        ascending splits               {if is_by_conversation { 0 } else { 3 }}
        descending splits              {if is_by_conversation { 3 } else { 0 }}
        shifts sideways                0
        two pages into three           2
        a lone page halved             0

      """
  })
}

test "a run is noticed across commands, and `leaves` shows it" with scenarios {
  with_tool(() => {
    for time in reverse 0..9 { _ = output_of("add db 1 {time} {"x".repeat(990)}") }
    expect output_of("leaves db") == """
      page\tfirst\tlast\tmessages\tfull\trun
      1\t1:0\t1:0\t1\t24.9%\tdescending
      4\t1:1\t1:4\t4\t99.9%\t-
      2\t1:5\t1:8\t4\t99.9%\t-

      """
  })
}

test "an empty archive has one empty leaf" with scenarios {
  with_tool(() => {
    expect output_of("import db") == "stored 0 messages, skipped 0 already there\n"
    expect output_of("scan db") == ""
    expect output_of("leaves db").ends_with("\n1\t-\t-\t0\t0.0%\t-\n")
    expect output_of("report db").contains("with plain halving             1  0.0% full")
  })
}

test "each command that meets damage exits with 3" with scenarios {
  with_tool(() => {
    _ = output_of("import db", chat)
    expect output_of("check db") == "ok: 4 messages in 2 pages\n"

    var contents = read_file_bytes("db/pages") else panic("it was just made")
    contents[5000] ^= 1
    write_file("db/pages", contents)
    for command in [
      "check db",
      "scan db",
      "get db 7 10",
      "report db",
      "add db 1 1 hi",
      "delete db -c 7",
      "delete db -c 7 --print",
    ] {
      expect run_command(command) == refused(3, "page 1 is damaged: its checksum is wrong")
    }
  })
}

// Kills a command as soon as its journal appears.
fn kill_in_commit(command: Str) {
  for operation in 1..100 {
    _ = sim.pause_at_file_operation(operation, 1m, () => run_command(command), _ => kill())

    if read_file_bytes("db/journal") is not none { return }
  }

  panic("it never committed")
}

const every_command: List<Text> = [
  "check db",
  "scan db",
  "get db 1 20",
  "report db",
  "leaves db",
  "add db 2 1 hi",
  "import db",
  "delete db -c 1",
  "delete db -c 1 --print",
]

test "a backup that's restored after a crash is refused until the journal is gone" with scenarios {
  messages = wide_lines(1, List.filled_by(40, i => i))
  with_tool(() => {
    _ = output_of("import db", messages)
    backup = read_file_bytes("db/pages") else panic("it was just made")
    _ = output_of("delete db --to 9")
    kill_in_commit("delete db --from 30")
    write_file("db/pages", backup)

    journal = read_file_bytes("db/journal")
    for command in every_command {
      outcome = run_command(command)
      expect outcome.exit_code == 3 and outcome.stdout == ""
      expect read_file_bytes("db/pages") == backup and read_file_bytes("db/journal") == journal
    }

    remove_file("db/journal")
    expect output_of("scan db") == messages
  })
}

// Leaves two full leaves, so that a wide message at time 15 has to make three of them.
fn store_two_full_leaves() {
  _ = output_of("import db", wide_lines(1, List.filled_by(8, i => 10 * i)))
}

const state: List<Text> = ["scan db", "check db", "leaves db"]

test "a three-page change is all or nothing, whatever fails" with scenarios {
  with_tool(() => {
    store_two_full_leaves()
    check_all_or_nothing("import db", input: wide_lines(1, [15]), reads: state)
    expect output_of("report db").contains("two pages into three           1")
    expect output_of("scan db") == wide_lines(1, [0, 10, 15, 20, 30, 40, 50, 60, 70])
  })
}

test "so is an import with every kind of change" with scenarios {
  with_tool(() => {
    store_two_full_leaves()
    _ = output_of("add db 3 1 {"y".repeat(2000)}")
    input = wide_lines(1, [15, 16, 17, 5])
      + wide_lines(2, List.filled_by(12, i => -i))
      + "3\t2\t{"z".repeat(5000)}\n"
    check_all_or_nothing("import db", input: input, reads: state)
  })
}

// Long texts that share a page, beside three leaves of wide messages.
fn store_every_kind() {
  long = List.filled_by(3, i => "2\t{15 * i}\t{"y".repeat(3000)}\n").join("")
  _ = output_of("import db", wide_lines(1, List.filled_by(12, i => 10 * i)) + long)
}

test "so is a delete that frees every kind of page" with scenarios {
  with_tool(() => {
    store_every_kind()
    check_all_or_nothing("delete db --from 10 --to 100", reads: state)
    expect output_of("scan db") == wide_lines(1, [0, 110]) + "2\t0\t{"y".repeat(3000)}\n"
  })
}

test "and one that prints" with scenarios {
  with_tool(() => {
    store_every_kind()
    check_all_or_nothing("delete db --from 10 --to 100 --print", reads: state)
    expect output_of("scan db") == wide_lines(1, [0, 110]) + "2\t0\t{"y".repeat(3000)}\n"
  })
}

test "whatever fails, a message that's gone has been printed" with scenarios {
  with_tool(() => {
    store_every_kind()
    (before, chosen) = (output_of("scan db"), output_of("scan db -c 2"))
    outcome = simulate(() => run_command("delete db -c 2 --print"))
    after = output_of("scan db")
    if after == before {
      expect outcome.exit_code != 0 and chosen.starts_with(outcome.stdout)
    } else {
      expect outcome.stdout == chosen and after + chosen == before
    }
  })
}

test "and an import into free pages" with scenarios {
  with_tool(() => {
    store_every_kind()
    _ = output_of("delete db --from 10 --to 100")
    input = wide_lines(1, [1, 2, 3, 4]) + "3\t2\t{"z".repeat(20_000)}\n"
    check_all_or_nothing("import db", input: input, reads: state)
  })
}

test "a failure while an archive is created doesn't stop the next try" with scenarios {
  with_tool(() => {
    first_try = simulate(() => run_command("import db", input: wide_lines(1, [1, 2, 3, 4, 5])))
    stored = output_of("import db", wide_lines(1, [1, 2, 3, 4, 5]))
    expect stored == "stored 0 messages, skipped 5 already there\n"
      or (first_try.exit_code != 0 and stored == "stored 5 messages, skipped 0 already there\n")
    expect output_of("scan db") == wide_lines(1, [1, 2, 3, 4, 5])
  })
}

table Concurrent | arguments: Str                | times: List<Int> {
  split          | "import db"                   | [15]
  extend         | "import db"                   | [80, 90]
  conflict       | "add db 1 15 mine"            | []
  scan           | "scan db"                     | []
  delete         | "delete db --from 15 --to 60" | []
}

test "two commands at once act as if one ran after the other" with scenarios {
  set_time_limit(120s)
  (first, second) = (each(Concurrent.all), each(Concurrent.all))
  with_tool(() => {
    store_two_full_leaves()
    check_concurrent(
      first.arguments,
      second.arguments,
      reads: state,
      first_input: wide_lines(1, first.times),
      second_input: wide_lines(1, second.times),
    )
  })
}

test "a delete that prints loses nothing to a command that runs at any point in it" with scenarios {
  other = each(Concurrent.all.filter(command => command != :delete))
  with_tool(() => {
    store_two_full_leaves()
    check_concurrent(
      "delete db --from 15 --to 80 --print",
      other.arguments,
      reads: ["scan db"],
      second_input: wide_lines(1, other.times),
    )
  })
}

table Visitor | arguments: Str {
  add         | "add db 1 TIME hi"
  delete      | "delete db -c 1"
  scan        | "scan db -c 1"
  get         | "get db 1 0"
  check       | "check db"
  report      | "report db"
  leaves      | "leaves db"
}

type Visitors = List<Visitor> where it.size <= 6

// So no command can be kept out by those that come after it, whichever of them read or write.
test "commands that have to wait get their turns in the order that they came" (visitors: Visitors)
    with scenarios {
  set_time_limit(120s)
  holder = each("check db", "delete db -c 2")
  commands = List.filled_by(visitors.size, i => visitors[i].arguments.replace("TIME", "{i}"))
  with_tool(() => {
    _ = output_of("import db", wide_lines(2, List.filled_by(160, i => i)))
    before = read_file_bytes("db/pages") else panic("it was just made")
    started = during_turn(holder, () => commands.map(command => {
      process = start_command(command)
      _ = process.wait_for_exit(20ms)
      process
    }))

    outcomes = started.map(process => (process.wait_for_exit(1m), process.stdout()))
    write_file("db/pages", before)
    _ = output_of(holder)
    for i, command in commands {
      alone = run_command(command)
      expect outcomes[i] == (some(alone.exit_code), alone.stdout)
    }
  })
}

// Beside its first two waits, it may lose 50 ms for each megabyte. That makes 14 s for three
// million short messages.
test "a scan's waits don't add up, however many writers there are and however long they take"
    with Fs, Disk, FileInfo, FileControl = FakeDisk.new(), Stdout, Console = FakeStdout.new() {
  set_time_limit(120s)
  (writer_count, turn) = (each(1, 2, 4), each(1ms, 5ms, 20ms, 100ms, 1s))
  archive.change("db", edits: (edit pages) => {
    for time in 0..1000 {
      _ = tree.insert(edit pages, Key { conversation: 1, time }, "x".repeat(990))
    }
  })

  _ = tasks.map(List.filled_by(writer_count + 1, i => i), role => {
    if role < writer_count {
      while not io.exists("done") {
        archive.change("db", edits: (edit _pages) => { _ = Timer.sleep(turn) })
      }
    } else {
      _ = Timer.sleep(turn * 2 + 1ms)  // The writers are under way by then.
      began = Clock.monotonic()
      expect output.print_messages("db", selection.everything) == 1000

      // Each change of turns takes a little time too.
      round = (turn + turn / 20 + 2ms) * writer_count
      expect Clock.monotonic() - began <= round * 2 + 50ms
      io.save("done", "")
    }
  })
}

test "two commands can both be the first to use an archive" with scenarios {
  with_tool(() => check_concurrent("add db 1 1 one", "add db 1 2 two", reads: state))
}

// The other command might be what it's waiting for.
test "an import that waits for its input keeps no other command waiting" with scenarios {
  other = each(state + ["get db 1 10", "report db", "add db 3 1 hi", "import db", "delete db -c 1"])

  // The largest is more than an import keeps in memory.
  input = wide_lines(2, List.filled_by(each(1, 1200), i => i))
  given = each(0, input.size - 10, input.size)
  with_tool(() => {
    store_two_full_leaves()
    waiting = start_command("import db")
    waiting.type_text(input[..given])
    expect waiting.wait_for_exit(1s) is none
    expect start_command(other, piped_input: "").wait_for_exit(1m) == 0

    waiting.type_text(input[given..])
    waiting.close_input()
    expect waiting.wait_for_exit(1m) == 0 and output_of("scan db -c 2") == input
  })
}
