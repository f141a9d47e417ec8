// What the commands store, print and delete.
import server/scenarios { run_command, write_file }
import ./sample_tool { chat, output_of, printed, refused, with_tool }

test "messages come back in key order" with scenarios {
  with_tool(() => {
    expect output_of("import db", chat) == "stored 4 messages, skipped 0 already there\n"
    expect output_of("add db -1 15 'a\\b c'") == ""
    expect output_of("scan db")
      == "-1\t15\ta\\\\b c\n2\t-5\ttwo\\nlines\n7\t10\tearly\n7\t20\t\n7\t30\tlate\n"
    expect output_of("scan db -c 7 --from 20") == "7\t20\t\n7\t30\tlate\n"
    expect output_of("scan db -c 7 --to 19") == "7\t10\tearly\n"
    expect output_of("scan db -c 7 --from 30 --to 10") == "" and output_of("scan db -c 3") == ""
    expect output_of("scan db --from 10 --to 15") == "-1\t15\ta\\\\b c\n7\t10\tearly\n"
    expect output_of("scan db --to 9") == "2\t-5\ttwo\\nlines\n"
    expect output_of("get db 2 -5") == "2\t-5\ttwo\\nlines\n"
    expect run_command("get db 2 5") == refused(1, "conversation 2 at time 5 has no message")
  })
}

test "every command agrees on an archive of negative times and escaped texts" with scenarios {
  history = "\u{feff}7\t-5\t-a\\x09b\\\\c\r\n7\t-6\t\\x41\\x1B\r\n"
    + "7\t-7\tx\n7\t-8\tx\n7\t-9\tx\n7\t-10\tx\n7\t-11\tx\n7\t-12\tx\n"
  taken = "conversation 7 at time -6 already has another message"
  with_tool(() => {
    expect output_of("add chat 7 -5 '-a\tb\\c'") == ""
    expect output_of("import chat", history) == "stored 7 messages, skipped 1 already there\n"
    expect run_command("import chat", input: "7\t4\tnew\n7\t-6\tother\n")
      == refused(1, "line 2: {taken}, so nothing was imported")
    expect run_command("get chat 7 4") == refused(1, "conversation 7 at time 4 has no message")
    expect output_of("delete chat --from -5 --to -12") == "deleted 0 messages\n"
    expect output_of("scan chat -c 7 --from -6") == "7\t-6\tA\\x1b\n7\t-5\t-a\\tb\\\\c\n"
    expect output_of("leaves chat")
      == "page\tfirst\tlast\tmessages\tfull\trun\n1\t7:-12\t7:-5\t8\t5.4%\tdescending\n"
    expect output_of("check chat") == "ok: 8 messages in 2 pages\n"
  })
}

test "an import can be run again" with scenarios {
  with_tool(() => {
    write_file("in", chat + "9\t9\tnew\n")
    _ = output_of("import db", chat)
    expect output_of("import db in") == "stored 1 message, skipped 4 already there\n"
    expect output_of("import db in") == "stored 0 messages, skipped 5 already there\n"
  })
}

test "a refused command stores nothing" with scenarios {
  with_tool(() => {
    _ = output_of("import db", chat)
    before = output_of("scan db")
    taken = "conversation 7 at time 10 already has another message"
    expect run_command("add db 7 10 other") == refused(1, taken)
    expect run_command("import db", input: "1\t1\tfine\n7\t10\tother\n")
      == refused(1, "line 2: {taken}, so nothing was imported")
    expect run_command("import db", input: "1\t1\tfine\n1\tnoon\thi\n")
      == refused(1, "line 2: the time isn't a 64-bit whole number, so nothing was imported")
    expect output_of("scan db") == before
  })
}

test "a delete takes what a scan with its options shows, and frees those keys" with scenarios {
  input = "-1\t20\tminus\n1\t-5\tearly\n1\t19\tbefore\n1\t20\tmy pin is 4711\n"
    + "1\t30\t{"long ".repeat(250)}\n1\t31\tafter\n2\t10\thello\n2\t40\tbye\n3\t25\talone\n"
  with_tool(() => {
    expect output_of("import db", input) == "stored 9 messages, skipped 0 already there\n"
    expect output_of("scan db --from 20 --to 25")
      == "-1\t20\tminus\n1\t20\tmy pin is 4711\n3\t25\talone\n"
    expect output_of("delete db --from 20 --to 30") == "deleted 4 messages\n"
    expect run_command("delete db") == refused(2, "delete needs --conversation, --from or --to")
    expect output_of("delete db -c 2 --to 10") == "deleted 1 message\n"
    expect output_of("delete db --conversation 3") == "deleted 0 messages\n"
    expect output_of("delete db --from 40 --to 19") == "deleted 0 messages\n"
    expect output_of("check db") == "ok: 4 messages in 3 pages\n"
    expect output_of("import db", "1\t19\tbefore\n1\t20\tmy pin is secret\n2\t10\thello\n")
      == "stored 2 messages, skipped 1 already there\n"
    expect output_of("scan db")
      == "1\t-5\tearly\n1\t19\tbefore\n1\t20\tmy pin is secret\n"
        + "1\t31\tafter\n2\t10\thello\n2\t40\tbye\n"
  })
}

test "delete --print writes what it takes, and importing that brings it back" with scenarios {
  (escaped, long) = ("1\t20\ttwo\\nlines, a \\t and a \\\\\n", "3\t12\t{"long ".repeat(220)}end\n")
  input = "2\t10\tbye\n1\t30\tlater\n{escaped}-1\t15\t\n1\t9\tearly\n2\t21\tkept\n{long}"
  taken = "-1\t15\t\n{escaped}2\t10\tbye\n{long}"
  with_tool(() => {
    expect output_of("import db", input) == "stored 7 messages, skipped 0 already there\n"
    expect run_command("delete db --print")
      == refused(2, "delete needs --conversation, --from or --to")
    expect run_command("scan db --print").exit_code == 2
    expect run_command("delete db --from 10 --to 20 --print") == printed(taken, "4 messages")
    expect run_command("delete db --from 10 --to 20 --print") == printed("", "0 messages")
    expect run_command("delete db --print -c 1")
      == printed("1\t9\tearly\n1\t30\tlater\n", "2 messages")
    expect output_of("import db", taken) == "stored 4 messages, skipped 0 already there\n"
    expect output_of("delete db -c 3") == "deleted 1 message\n"
    expect output_of("scan db") == "-1\t15\t\n{escaped}2\t10\tbye\n2\t21\tkept\n"
  })
}
