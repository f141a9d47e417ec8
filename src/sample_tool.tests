// Runs the real main on a simulated machine, for the tests of whole commands.
import sim
import server/scenarios { CommandResult, run_command }
import ./main
import ./samples { widest_text }

pub fn with_tool(scene: fn()) { scenarios.run(main.main, autostart: false, scene) }

// Runs a command that has to succeed, and returns what it printed.
pub fn output_of(arguments: Str, input: Str = "") -> Text {
  outcome = run_command(arguments, input: input)
  expect outcome.exit_code == 0 and outcome.stderr == ""
  outcome.stdout
}

pub fn refused(exit_code: u8, message: Str) -> CommandResult {
  CommandResult { exit_code, stderr: "splits: {message}\n" }
}

pub const chat = "7\t30\tlate\n2\t-5\ttwo\\nlines\n7\t10\tearly\n7\t20\t\n"

// Calls `meanwhile` while a command on an archive of many leaves is paused in its turn.
pub fn during_turn<T>(command: Str, meanwhile: concurrent fn() -> T) -> T {
  (outcome, found) =
    sim.pause_at_file_operation(30, 1m, () => run_command(command), _ => meanwhile())
  expect outcome.exit_code == 0
  found else panic("it was paused")
}

pub fn printed(stdout: Str, count: Str) -> CommandResult {
  CommandResult { stdout, stderr: "deleted {count}\n" }
}

// Lines for messages so wide that four of them fill a leaf.
pub fn wide_lines(conversation: Int, times: [Int]) -> Text {
  times.map(time => "{conversation}\t{time}\t{"x".repeat(widest_text)}\n").join("")
}

// Leaves two full leaves, so that a wide message at time 15 has to make three of them.
pub fn store_two_full_leaves() {
  _ = output_of("import db", wide_lines(1, List.filled_by(8, i => 10 * i)))
}

pub const state: List<Text> = ["scan db", "check db", "leaves db"]
