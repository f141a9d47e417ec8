// Commands that run at the same time.
import server/scenarios {
  check_concurrent, read_file_bytes, run_command, start_command, write_file,
}
import ./sample_tool { during_turn, output_of, state, store_two_full_leaves, wide_lines, with_tool }

table Concurrent | arguments: Str                | times: List<Int> {
  split          | "import db"                   | [15]
  extend         | "import db"                   | [80, 90]
  conflict       | "add db 1 15 mine"            | []
  scan           | "scan db"                     | []
  delete         | "delete db --from 15 --to 60" | []
}

test "two commands at once act as if one ran after the other" with scenarios {
  set_time_limit(120s)
  (first, second) = (each(Concurrent.all), each(Concurrent.all))
  with_tool(() => {
    store_two_full_leaves()
    check_concurrent(
      first.arguments,
      second.arguments,
      reads: state,
      first_input: wide_lines(1, first.times),
      second_input: wide_lines(1, second.times),
    )
  })
}

test "a delete that prints loses nothing to a command that runs at any point in it" with scenarios {
  other = each(Concurrent.all.filter(command => command != :delete))
  with_tool(() => {
    store_two_full_leaves()
    check_concurrent(
      "delete db --from 15 --to 80 --print",
      other.arguments,
      reads: ["scan db"],
      second_input: wide_lines(1, other.times),
    )
  })
}

test "two commands can both be the first to use an archive" with scenarios {
  with_tool(() => check_concurrent("add db 1 1 one", "add db 1 2 two", reads: state))
}

table Visitor | arguments: Str {
  add         | "add db 1 TIME hi"
  delete      | "delete db -c 1"
  scan        | "scan db -c 1"
  get         | "get db 1 0"
  check       | "check db"
  report      | "report db"
  leaves      | "leaves db"
}

type Visitors = List<Visitor> where it.size <= 6

// So no command can be kept out by those that come after it, whichever of them read or write.
test "commands that have to wait get their turns in the order that they came" (visitors: Visitors)
    with scenarios {
  set_time_limit(120s)
  holder = each("check db", "delete db -c 2")
  commands = List.filled_by(visitors.size, i => visitors[i].arguments.replace("TIME", "{i}"))
  with_tool(() => {
    _ = output_of("import db", wide_lines(2, List.filled_by(160, i => i)))
    before = read_file_bytes("db/pages") else panic("it was just made")
    started = during_turn(holder, () => commands.map(command => {
      process = start_command(command)
      _ = process.wait_for_exit(20ms)
      process
    }))

    outcomes = started.map(process => (process.wait_for_exit(1m), process.stdout()))
    write_file("db/pages", before)
    _ = output_of(holder)
    for i, command in commands {
      alone = run_command(command)
      expect outcomes[i] == (some(alone.exit_code), alone.stdout)
    }
  })
}
