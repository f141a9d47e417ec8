// Reads the command line, and turns a command's failure into a message and an exit code.
part access

import cli
import io
import system
import ./commands
import ./key { Key }
import ./page
import ./selection { Selection }

// Keeps a chat archive in a folder. A line of input or output is CONVERSATION, TIME and TEXT, with
// tabs between them.
type Command =
  | add(archive: cli.File, conversation: Int, time: Int, text: cli.AnyText)  // store one message
  | import_lines(archive: cli.File, file: cli.File?)  // store all the lines of a file or the input
  | get(archive: cli.File, conversation: Int, time: Int)  // print one message
  | scan(archive: cli.File, Range)  // print messages in key order
  | delete(archive: cli.File, Range, Output)  // erase the messages that match all of the options
  | report(archive: cli.File)  // compare the leaves' fullness with plain halving
  | leaves(archive: cli.File)  // list each leaf, and how full it is
  | check(archive: cli.File)  // read every page, and look for damage

Command is cli.Cli { import_lines as "import" }

data Range {
  conversation: Int?,  // only this conversation
  from: Int?,          // only at this time or later
  to: Int?,            // only at this time or earlier
}

Range is cli.Cli {
  conversation as "-c --conversation ID", from as "--from TIME", to as "--to TIME"
}

data Output {
  print: Bool,  // print the messages first, and delete none unless all were written
}

fn Range.is_blank(self) -> Bool { @conversation is none and @from is none and @to is none }

fn Range.selection(self) -> Selection { selection.matching(@conversation, @from, @to) }

fn run(command: Command) {
  match command {
    :add(folder, conversation, time, text) =>
      commands.add(folder.path(), Key { conversation, time }, text.text())
    :import_lines(folder, file) => commands.import_lines(folder.path(), file?.path())
    :get(folder, conversation, time) => commands.get(folder.path(), Key { conversation, time })
    :scan(folder, range) => commands.scan(folder.path(), range.selection())
    :delete(folder, range, output) if output.print =>
      commands.print_and_delete(folder.path(), range.selection())
    :delete(folder, range, _) => commands.delete(folder.path(), range.selection())
    :report(folder) => commands.print_report(folder.path())
    :leaves(folder) => commands.print_leaves(folder.path())
    :check(folder) => commands.check(folder.path())
  }
}

fn report_error(exit_code: u8, message: Str) -> u8 {
  io.report(exit_code, "splits: {system.unquoted_line(message)}")
}

fn report_usage(error: cli.Error) -> u8 {
  // Help exits with 0, which would tell a script that its message had been stored.
  is_in_place_of_text = error.command == "add" and error.operand_count == 3
  if error.reason == :help and is_in_place_of_text {
    return report_error(2, "to store -h or --help as a text, write -- before it")
  }

  cli.report(error)
}

fn main() -> u8 {
  command = cli.read<Command>("splits", reject_repeats: true, prints_help: false) catch e {
    return report_usage(e)
  }

  if command is :delete(_, range, _) and range.is_blank() {
    return report_error(2, "delete needs --conversation, --from or --to")
  }

  run(command) catch failure {
    return match failure {
      commands.Refusal(refusal) => report_error(1, refusal.reason)
      io.Error(error) => report_error(2, error.unquoted())
      page.Damaged(damage) => report_error(3, "page {damage.page} is damaged: {damage.problem}")
    }
  }

  0
}
