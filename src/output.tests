// Commands whose output isn't read, or that have to wait between batches.
import system { FakeDisk, FakeStdout }
import tasks
import server/scenarios { run_command, start_command }
import ./key { Key }
import ./sample_tool { chat, output_of, wide_lines, with_tool }

test "a reader that goes away ends a scan with 141" with scenarios {
  with_tool(() => {
    _ = output_of("import db", chat)
    process = start_command("scan db")
    process.close_output()
    expect process.wait_for_exit(1m) == 141
  })
}

test "a delete whose reader has gone deletes nothing" with scenarios {
  // The larger takes several batches.
  input = wide_lines(1, List.filled_by(each(1, 200), i => i))
  with_tool(() => {
    _ = output_of("import db", input)
    process = start_command("delete db -c 1 --print")
    process.close_output()
    expect process.wait_for_exit(1m) == 141 and output_of("scan db") == input
    expect run_command("delete db -c 1 --print").stdout == input and output_of("scan db") == ""
  })
}

// Beside its first two waits, it may lose 50 ms for each megabyte. That makes 14 s for three
// million short messages.
test "a scan's waits don't add up, however many writers there are and however long they take"
    with Fs, Disk, FileInfo, FileControl = FakeDisk.new(), Stdout, Console = FakeStdout.new() {
  set_time_limit(120s)
  (writer_count, turn) = (each(1, 2, 4), each(1ms, 5ms, 20ms, 100ms, 1s))
  archive.change("db", edits: (edit pages) => {
    for time in 0..1000 {
      _ = tree.insert(edit pages, Key { conversation: 1, time }, "x".repeat(990))
    }
  })

  _ = tasks.map(List.filled_by(writer_count + 1, i => i), role => {
    if role < writer_count {
      while not io.exists("done") {
        archive.change("db", edits: (edit _pages) => { _ = Timer.sleep(turn) })
      }
    } else {
      _ = Timer.sleep(turn * 2 + 1ms)  // The writers are under way by then.
      began = Clock.monotonic()
      expect print_messages("db", selection.everything) == 1000

      // Each change of turns takes a little time too.
      round = (turn + turn / 20 + 2ms) * writer_count
      expect Clock.monotonic() - began <= round * 2 + 50ms
      io.save("done", "")
    }
  })
}
