// Copies drawn backups over archives whose last command was killed, at each of its steps.
import io
import random
import system { FakeDisk }
import ./archive
import ./audit
import ./deletion
import ./page { Damaged }
import ./sample_archive { scanned }
import ./samples { Message, at }
import ./selection
import ./tree

type Files = Map<Text, List<u8>>

// Each letter is a message's text, over and over.
type Command = store(conversation: Int, from: Int, letters: List<u8>) | delete(from: Int, to: Int)

fn draw_store(edit rng: random.Rng) -> Command {
  letters = List.filled_by(1 + rng.below(1 << rng.below(5)), _ => u8('a' + rng.below(26)))
  :store(rng.below(3), rng.below(20), letters)
}

fn draw_command(edit rng: random.Rng) -> Command {
  from = rng.below(20)
  if rng.below(3) == 0 { :delete(from, from + rng.below(10)) } else { draw_store(edit rng) }
}

fn Command.run(self) {
  archive.change("db", edits: (edit pages) => match self {
    :store(conversation, from, letters) => for i, letter in letters {
      text = List.filled(if (from + i) % 7 == 0 { 3000 } else { 900 }, letter)
      _ = tree.insert(edit pages, at(conversation, from + i), text) catch tree.Conflict(_) {}
    }
    :delete(from, to) => {
      _ = deletion.delete(edit pages, selection.matching(none, from, to))
    }
  })
}

// Other texts under the same keys, which leave the same counts in the header.
fn Command.twin(self) -> Command {
  :store(conversation, from, letters) = self else return self
  :store(conversation, from, letters.map(letter => letter - 'a' + 'A'))
}

fn disk_with(files: Files) -> FakeDisk {
  var disk = FakeDisk.new()
  for name, contents in files { disk.write_file("db/{name}", contents) }
  disk
}

fn files_now() -> Files {
  Map.of(io.list_names("db"), name => (name, io.read("db/{name}")))
}

fn after(commands: [Command], before: Files = Map()) -> Files {
  with Fs, Disk, FileInfo, FileControl = disk_with(before) {
    for command in commands { command.run() }
    files_now()
  }
}

// All that a kill could leave.
fn after_kills(command: Command, before: Files) -> List<Files> {
  var found = List<Files>(), steps = 0
  loop {
    with Fs, Disk, FileInfo, FileControl = disk_with(before) {
      Disk.snapshot_at = steps
      command.run()
      if not Disk.has_snapshot() { return found }
      with Fs, Disk, FileInfo, FileControl = Disk.at_snapshot() { found.push_unique(files_now()) }
    }

    steps += 1
  }
}

// Returns none if it's refused as it's opened. A reader and a writer have to agree, and an archive
// that they accept has to be sound.
fn messages_in(files: Files) -> List<Message>? {
  with Fs, Disk, FileInfo, FileControl = disk_with(files) {
    _ = archive.open_to_read("db") catch Damaged(_) {
      expect archive.change("db", edits: (edit _pages) => {}) fails Damaged { .. }
      expect files_now() == files
      return none
    }

    found = scanned()
    archive.change("db", edits: (edit pages) => audit.check(edit pages))
    expect scanned() == found
    found
  }
}

// What `cp backup/* db/` leaves.
fn restored(backup: Files, over: Files) -> Files {
  var files = over
  for name, contents in backup { files[name] = contents }
  files
}

// Earlier versions kept nothing but the header in page 0, and ended a journal with that page.
fn by_earlier_version(take files: Files) -> Files {
  for name, contents in copy files {
    if name == "journal.new" { continue }
    start = (contents.find_bytes("splits 1\n") else panic("it has page 0")) - page.checksum_size
    plain = header.decode(page.unseal(0, contents[start..start + page.size])).encode()
    rest = if name == "pages" { contents[page.size..] } else { [] }
    files[name] = concat([contents[..start], page.seal(0, plain), rest])
  }

  files
}

fn draw_history(edit rng: random.Rng) -> List<Command> {
  List.filled_by(2 + rng.below(5), _ => draw_command(edit rng))
}

fn with_a_twin(take history: List<Command>, edit rng: random.Rng) -> List<Command> {
  chosen = rng.below(history.size)
  history[chosen] = history[chosen].twin()
  history
}

test "a restore gives the backup's messages or is refused, whatever the backup is of" (seed: u64) {
  set_time_limit(120s)
  var rng = random.new(seed)
  (history, killed) = (draw_history(edit rng), draw_command(edit rng))
  split = 1 + rng.below(history.size - 1)
  older = after(history[..split])
  base = after(history[split..], older)
  (began_with, if_finished) = (messages_in(base), messages_in(after([killed], base)))
  crashes = after_kills(killed, base)
  expect crashes.all(crashed => [began_with, if_finished].has(messages_in(crashed)))

  twin_crashes = after_kills(killed.twin(), base)
  for backup in [
    older,
    base,
    after([draw_command(edit rng)], base),
    after([killed.twin()], base),
    after(with_a_twin(history, edit rng)),
    twin_crashes[rng.below(twin_crashes.size)],
  ] {
    kept = messages_in(backup)
    expect kept is not none
    for crashed in crashes {
      found = messages_in(restored(backup, crashed))
      expect found == kept
        or (found is none and crashed.has("journal") and not backup.has("journal"))
        or (found == if_finished and kept == began_with)
    }
  }
}

// Less can be told about what an earlier version wrote, so a restore may be undone as a whole.
test "an earlier version's pages or journal aren't mixed with a backup that can be told apart" (
  seed: u64,
) {
  set_time_limit(120s)
  var rng = random.new(seed)
  (history, killed) = (draw_history(edit rng), draw_command(edit rng))
  base = by_earlier_version(after(history))
  (began_with, if_finished) = (messages_in(base), messages_in(after([killed], base)))
  var crashes = after_kills(killed, base)
  var backups: List<Files> = [
    after(history[..1 + rng.below(history.size - 1)]),
    base,
    after([killed, draw_command(edit rng)], base),
  ]

  // Nothing in an earlier version's journal tells its archive from one of another history.
  if each("pages", "both") == "both" {
    crashes = crashes.map(crashed => by_earlier_version(crashed))
  } else {
    backups.push(after([draw_command(edit rng)], base))
    backups.push(after(with_a_twin(history, edit rng)))
  }

  expect crashes.all(crashed => [began_with, if_finished].has(messages_in(crashed)))
  for backup in backups {
    kept = messages_in(backup)
    for crashed in crashes {
      found = messages_in(restored(by_earlier_version(backup), crashed))
      expect found == kept or (crashed.has("journal") and (found is none or found == if_finished))
    }
  }
}

// The leaves then hold as many messages as the journal counts, so `check` would pass.
test "an earlier version's journal is refused if a text was replaced since the backup" {
  backup = by_earlier_version(after([:store(1, 1, List.filled(6, u8('a')))]))
  base = after([:delete(1, 1), :store(1, 1, ['b'])], backup)
  for crashed in after_kills(:store(2, 1, ['c']), base).filter(files => files.has("journal")) {
    expect messages_in(restored(backup, by_earlier_version(crashed))) is none
  }
}

// Only a fresh page tells them apart, where each has the end of a long text.
test "a backup is refused even if it has the header that the killed command would have left" {
  base = by_earlier_version(after([:store(2, 14, ['f'])]))
  (killed, backup) = (Command.store(2, 0, ['u', 'e']), after([:store(1, 7, ['r', 'x'])], base))
  expect by_earlier_version(backup)["pages"][..page.size]
    == by_earlier_version(after([killed], base))["pages"][..page.size]
  for crashed in after_kills(killed, base).filter(files => files.has("journal")) {
    expect messages_in(restored(each(backup, by_earlier_version(backup)), crashed)) is none
  }
}
