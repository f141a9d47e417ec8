// The command that drives the engine.
import cli
import file_changes
import io
import streams
import system
import ./archive
import ./audit
import ./deletion
import ./input
import ./key { Key }
import ./leaf { Leaf }
import ./lines
import ./page
import ./page_file { PageFile }
import ./pager { Pager }
import ./report
import ./selection { Selection }
import ./texts
import ./transaction { Transaction }
import ./tree
import ./turns

// Only these change an archive's files, and each has claims about when it may. A spool is no
// part of an archive.
claim never uses files except [
  files.read,
  io.make_folders,
  file_changes.spool_with,
  file_changes.Spool.add,
  file_changes.Spool.next,
  page_file.open_shared,
  page_file.open_exclusive,
  page_file.open_or_create_exclusive,
  page_file.reopen_exclusive,
  PageFile.unlock_during,
  transaction.begin,
  Transaction.write,
  Transaction.discard,
  Transaction.sync_tidying,
  Transaction.commit,
]

claim never uses page_file.open_or_create_exclusive except [archive.change]
claim never uses page_file.open_exclusive except [archive.change_existing, archive.read_then_change]
claim never uses page_file.reopen_exclusive except [archive.read_then_change]
claim never uses transaction.begin except [archive.change_file]
claim never uses pager.reader_of except [archive.checked_reader]
claim never uses io.Folder.rename except [Transaction.commit]

// Those claims are about `write_at` and `resize`, and nothing else changes an existing file's
// bytes. No file is changed by its path, which may lead to another archive by then.
claim never uses files except [
  files.read,
  io.make_folders,
  file_changes.spool_with,
  file_changes.Spool.add,
  file_changes.Spool.next,
  io.Folder.open_to_edit,
  io.Folder.lock,
  system.Disk.lock,
  io.Folder.save_new,
  io.Folder.open_to_write,
  io.Folder.create_new,
  io.Folder.sync,
  io.Folder.rename,
  io.Folder.remove,
  io.File.write_at,
  io.File.resize,
  io.File.sync,
]

// An archive's folder is only looked up as it's opened, and `io.open` is only for an import's
// input.
claim never uses io.Folder.open_to_edit except [
  page_file.open_exclusive,
  page_file.open_or_create_exclusive,
]

claim never uses io.Folder.open_to_read except [page_file.open_shared]
claim never uses io.open except [input.with_whole]

// No command gets ahead of those that are waiting.
claim never uses io.Folder.lock except [turns.take_turn]

// Nothing but a delete takes a message out of its leaf, erases a text or frees a page.
claim never uses Leaf.remove except [delete, print_and_delete]
claim never uses texts.erase except [delete, print_and_delete]
claim never uses Pager.free except [delete, print_and_delete]

// Keeps a chat archive in a folder. A line of input or output is CONVERSATION, TIME and TEXT, with
// tabs between them.
type Command =
  | add(archive: cli.File, conversation: Int, time: Int, text: cli.AnyText)  // store one message
  | import_lines(archive: cli.File, file: cli.File?)  // store all the lines of a file or the input
  | get(archive: cli.File, conversation: Int, time: Int)  // print one message
  | scan(archive: cli.File, Range)  // print messages in key order
  | delete(archive: cli.File, Range, Output)  // erase the messages that match all of the options
  | report(archive: cli.File)  // compare the leaves' fullness with plain halving
  | leaves(archive: cli.File)  // list each leaf, and how full it is
  | check(archive: cli.File)  // read every page, and look for damage

Command is cli.Cli { import_lines as "import" }

data Range {
  conversation: Int?,  // only this conversation
  from: Int?,          // only at this time or later
  to: Int?,            // only at this time or earlier
}

Range is cli.Cli {
  conversation as "-c --conversation ID", from as "--from TIME", to as "--to TIME"
}

data Output {
  print: Bool,  // print the messages first, and delete none unless all were written
}

fn Range.is_blank(self) -> Bool { @conversation is none and @from is none and @to is none }

fn Range.selection(self) -> Selection { selection.matching(@conversation, @from, @to) }

// A request that can't be met, and the reason to give for it.
data Refusal { reason: Text }

fn describe(named: Key) -> Text { "conversation {named.conversation} at time {named.time}" }

fn conflict_text(conflict: tree.Conflict) -> Text {
  "{describe(conflict.key)} already has another message"
}

fn add(folder: Path, new: Key, text: Str) {
  archive.change(folder, edits: (edit pages) => {
    _ = tree.insert(edit pages, new, system.raw_name_bytes(text)) catch tree.Conflict(conflict) {
      fail Refusal { reason: conflict_text(conflict) }
    }
  })
}

fn import_lines(folder: Path, file: Path?) {
  var reader = streams.LineReader.new(system.no_limit), stored = 0
  input.with_whole(file, spool_folder: folder, use: next_piece => {
    archive.change(folder, edits: (edit pages) => {
      while reader.next(next_piece) {
        if not reader.line_with_ending().ends_with("\n") {
          fail bad_line(reader.number, "it has no newline and may be cut off")
        }

        if import_line(edit pages, reader.number, reader.line()) == :stored { stored += 1 }
      }
    })
  }) catch streams.LineTooLong(_) {
    panic("lines have no limit")
  }

  skipped = reader.number - stored
  Console.print("stored {stored.with_noun("message", "messages")}, skipped {skipped} already there")
}

const byte_order_mark = "\u{feff}"

fn import_line(edit pages: Pager, line_number: Int, line: [u8]) -> tree.Outcome {
  unmarked = if line_number == 1 { line.strip_prefix(byte_order_mark) else line } else { line }
  message = lines.parse(unmarked) catch problem { fail bad_line(line_number, problem.message) }
  tree.insert(edit pages, message.key, message.text) catch tree.Conflict(conflict) {
    fail bad_line(line_number, conflict_text(conflict))
  }
}

fn bad_line(line_number: Int, problem: Str) -> Refusal {
  Refusal { reason: "line {line_number}: {problem}, so nothing was imported" }
}

// Output may wait for ever to be read, so it's never printed while the archive is locked. This has
// `gather` read the archive, closes that, and prints what was gathered, even if `gather` failed.
fn read_then_print<E>(folder: Path, gather: fn(edit Pager, edit List<u8>) fails E) {
  var out = List<u8>()
  {
    var pages = archive.open_to_read(folder)
    gather(edit pages, edit out)
  } catch failure {
    print_now(out)
    fail failure
  }

  print_now(out)
}

// This leaves nothing in a buffer, to be flushed once the archive is locked again.
fn print_now(bytes: [u8]) { io.with_stdout(print => print(bytes)) }

// The smaller is what a pipe holds, and the larger bounds a scan's memory.
type BatchSize = Int where 1 << 16 <= it <= 1 << 25

// How much a scan gathers before it lets writers in and prints. A turn that it had to wait for is
// used for longer, so that its waits come to about 16 ms for each megabyte.
fn batch_size(waited: Duration) -> BatchSize { (waited.ms() + 1).clamp(1, 1 << 9) << 16 }

// What a scan went by, and the number of messages that it gave.
data Scanned { chosen: Selection, count: Int }

// Prints the chosen messages, but for a last batch that it leaves in `out`.
fn print_batches(edit pages: Pager, chosen: Selection, edit out: List<u8>) -> Scanned {
  var count = 0, batch = batch_size(waited: 0s)
  went_by = tree.scan(edit pages, chosen, (edit open, found, text) => {
    lines.format_to(edit out, found, text)
    count += 1
    if out.size >= batch {
      var printed_at = Clock.monotonic()
      open.unlock_during(() => {
        print_now(out)
        out.clear()
        printed_at = Clock.monotonic()
      })

      batch = batch_size(waited: Clock.monotonic() - printed_at)
    }
  })

  Scanned { chosen: went_by, count }
}

// Returns the number of messages that it printed.
fn print_messages(folder: Path, chosen: Selection) -> Int {
  var count = 0
  read_then_print(folder, (edit pages, edit out) => {
    count = print_batches(edit pages, chosen, edit out).count
  })

  count
}

fn get(folder: Path, wanted: Key) {
  if print_messages(folder, selection.only(wanted)) == 0 {
    fail Refusal { reason: "{describe(wanted)} has no message" }
  }
}

fn scan(folder: Path, chosen: Selection) { _ = print_messages(folder, chosen) }

fn delete(folder: Path, chosen: Selection) {
  // It only reports success once that's committed, and the archive is closed.
  claim before print_now(_) { archive.change_existing returned _ }

  var count = 0
  archive.change_existing(folder, archive.delete_cache_pages, edits: (edit pages) => {
    count = deletion.delete(edit pages, chosen)
  })

  print_now(deleted_line(count) + "\n")
}

// Writers go on while it prints, so it leaves the messages that they store meanwhile.
fn print_and_delete(folder: Path, chosen: Selection) {
  // It deletes nothing until all is written, and then nothing that wasn't there to be printed.
  claim before deletion.delete(_, deleting) { print_in_full(_, chosen) returned deleting }

  // It only reports success once that's committed, and the archive is closed.
  claim before io.print_error(_) { archive.read_then_change returned _ }

  var count = 0
  archive.read_then_change(
    folder,
    archive.delete_cache_pages,
    reads: (edit pages) => print_in_full(edit pages, chosen),
    edits: (edit pages, printed) => count = deletion.delete(edit pages, printed),
  )

  io.print_error(deleted_line(count))
}

// Prints the chosen messages that have arrived so far, and returns the selection of just those.
// Each of them that's still stored has been written out by then.
fn print_in_full(edit pages: Pager, chosen: Selection) -> Selection {
  // The scan has reached its end, and no write has failed.
  claim if succeeds {
    tree.scan(_, chosen, _) returned result and io.with_stdout never failed
  }

  // It went by the archive as that stood at the start.
  claim if succeeds { result == chosen.as_of(old pages.header.arrival_count()) }

  var out = List<u8>()
  scanned = print_batches(edit pages, chosen, edit out)
  pages.unlock_during(() => print_now(out))
  scanned.chosen
}

fn deleted_line(count: Int) -> Text { "deleted {count.with_noun("message", "messages")}" }

fn print_report(folder: Path) {
  read_then_print(folder, (edit pages, edit out) => out.extend(report.summary(edit pages) + "\n"))
}

// A writer would change the leaves that are still to come, so all are read before any is printed.
fn print_leaves(folder: Path) {
  read_then_print(folder, (edit pages, edit out) => {
    out.extend(report.leaf_heading + "\n")
    tree.each_leaf(edit pages, visit: (edit _open, spot, held) => {
      out.extend(report.leaf_line(spot, held) + "\n")
    })
  })
}

fn check(folder: Path) {
  read_then_print(folder, (edit pages, edit out) => {
    audit.check(edit pages)
    messages = pages.header.message_count.with_noun("message", "messages")
    out.extend("ok: {messages} in {pages.header.page_count.with_noun("page", "pages")}\n")
  })
}

fn run(command: Command) {
  match command {
    :add(folder, conversation, time, text) =>
      add(folder.path(), Key { conversation, time }, text.text())
    :import_lines(folder, file) => import_lines(folder.path(), file?.path())
    :get(folder, conversation, time) => get(folder.path(), Key { conversation, time })
    :scan(folder, range) => scan(folder.path(), range.selection())
    :delete(folder, range, output) if output.print =>
      print_and_delete(folder.path(), range.selection())
    :delete(folder, range, _) => delete(folder.path(), range.selection())
    :report(folder) => print_report(folder.path())
    :leaves(folder) => print_leaves(folder.path())
    :check(folder) => check(folder.path())
  }
}

fn report_error(exit_code: u8, message: Str) -> u8 {
  io.report(exit_code, "splits: {system.unquoted_line(message)}")
}

fn report_usage(error: cli.Error) -> u8 {
  // Help exits with 0, which would tell a script that its message had been stored.
  is_in_place_of_text = error.command == "add" and error.operand_count == 3
  if error.reason == :help and is_in_place_of_text {
    return report_error(2, "to store -h or --help as a text, write -- before it")
  }

  cli.report(error)
}

fn main() -> u8 {
  command = cli.read<Command>("splits", reject_repeats: true, prints_help: false) catch e {
    return report_usage(e)
  }

  if command is :delete(_, range, _) and range.is_blank() {
    return report_error(2, "delete needs --conversation, --from or --to")
  }

  run(command) catch failure {
    return match failure {
      Refusal(refusal) => report_error(1, refusal.reason)
      io.Error(error) => report_error(2, error.unquoted())
      page.Damaged(damage) => report_error(3, "page {damage.page} is damaged: {damage.problem}")
    }
  }

  0
}
