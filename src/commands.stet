// What each command does, once its command line has been read.
import io
import streams
import system
import ./archive
import ./audit
import ./deletion
import ./input
import ./key { Key }
import ./lines
import ./output { print_in_full, print_messages, print_now, read_then_print }
import ./pager { Pager }
import ./report
import ./selection { Selection }
import ./tree

// A request that can't be met, and the reason to give for it.
pub data Refusal { reason: Text }

fn describe(named: Key) -> Text { "conversation {named.conversation} at time {named.time}" }

fn conflict_text(conflict: tree.Conflict) -> Text {
  "{describe(conflict.key)} already has another message"
}

pub fn add(folder: Path, new: Key, text: Str) {
  archive.change(folder, edits: (edit pages) => {
    _ = tree.insert(edit pages, new, system.raw_name_bytes(text)) catch tree.Conflict(conflict) {
      fail Refusal { reason: conflict_text(conflict) }
    }
  })
}

pub fn import_lines(folder: Path, file: Path?) {
  var reader = streams.LineReader.new(system.no_limit), stored = 0
  input.with_whole(file, spool_folder: folder, use: next_piece => {
    archive.change(folder, edits: (edit pages) => {
      while reader.next(next_piece) {
        if not reader.line_with_ending().ends_with("\n") {
          fail bad_line(reader.number, "it has no newline and may be cut off")
        }

        if import_line(edit pages, reader.number, reader.line()) == :stored { stored += 1 }
      }
    })
  }) catch streams.LineTooLong(_) {
    panic("lines have no limit")
  }

  skipped = reader.number - stored
  Console.print("stored {stored.with_noun("message", "messages")}, skipped {skipped} already there")
}

const byte_order_mark = "\u{feff}"

fn import_line(edit pages: Pager, line_number: Int, line: [u8]) -> tree.Outcome {
  unmarked = if line_number == 1 { line.strip_prefix(byte_order_mark) else line } else { line }
  message = lines.parse(unmarked) catch problem { fail bad_line(line_number, problem.message) }
  tree.insert(edit pages, message.key, message.text) catch tree.Conflict(conflict) {
    fail bad_line(line_number, conflict_text(conflict))
  }
}

fn bad_line(line_number: Int, problem: Str) -> Refusal {
  Refusal { reason: "line {line_number}: {problem}, so nothing was imported" }
}

pub fn get(folder: Path, wanted: Key) {
  if print_messages(folder, selection.only(wanted)) == 0 {
    fail Refusal { reason: "{describe(wanted)} has no message" }
  }
}

pub fn scan(folder: Path, chosen: Selection) { _ = print_messages(folder, chosen) }

pub fn delete(folder: Path, chosen: Selection) {
  // It only reports success once that's committed, and the archive is closed.
  claim before print_now(_) { archive.change_existing returned _ }

  var count = 0
  archive.change_existing(folder, archive.delete_cache_pages, edits: (edit pages) => {
    count = deletion.delete(edit pages, chosen)
  })

  print_now(deleted_line(count) + "\n")
}

// Writers go on while it prints, so it leaves the messages that they store meanwhile.
pub fn print_and_delete(folder: Path, chosen: Selection) {
  // It deletes nothing until all is written, and then nothing that wasn't there to be printed.
  claim before deletion.delete(_, deleting) { print_in_full(_, chosen) returned deleting }

  // It only reports success once that's committed, and the archive is closed.
  claim before io.print_error(_) { archive.read_then_change returned _ }

  var count = 0
  archive.read_then_change(
    folder,
    archive.delete_cache_pages,
    reads: (edit pages) => print_in_full(edit pages, chosen),
    edits: (edit pages, printed) => count = deletion.delete(edit pages, printed),
  )

  io.print_error(deleted_line(count))
}

fn deleted_line(count: Int) -> Text { "deleted {count.with_noun("message", "messages")}" }

pub fn print_report(folder: Path) {
  read_then_print(folder, (edit pages, edit out) => out.extend(report.summary(edit pages) + "\n"))
}

// A writer would change the leaves that are still to come, so all are read before any is printed.
pub fn print_leaves(folder: Path) {
  read_then_print(folder, (edit pages, edit out) => {
    out.extend(report.leaf_heading + "\n")
    tree.each_leaf(edit pages, visit: (edit _open, spot, held) => {
      out.extend(report.leaf_line(spot, held) + "\n")
    })
  })
}

pub fn check(folder: Path) {
  read_then_print(folder, (edit pages, edit out) => {
    audit.check(edit pages)
    messages = pages.header.message_count.with_noun("message", "messages")
    out.extend("ok: {messages} in {pages.header.page_count.with_noun("page", "pages")}\n")
  })
}
