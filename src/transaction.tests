import sim
import system { FakeDisk }
import ./page { Damaged }

with Fs, Disk, FileInfo, FileControl = FakeDisk.new()

// In these tests each page holds one byte, and that of page 0 is the number of pages.
const before: List<u8> = [3, 'a', 'b']
const after: List<u8> = [4, 'A', 'B', 'C']

// Page 2 is filled with its byte, so that a journal has slots of both sizes.
fn payload_of(number: Int, byte: u8) -> List<u8> {
  List.filled(if number == 2 { page.payload_size } else { 1 }, byte)
}

fn begun() -> Transaction {
  file = page_file.open_or_create_exclusive("db", before.map(byte => [byte]))
  page_count = file.read(0, payload => payload[0])
  begin(file, page_count)
}

fn change() {
  var file = begun()
  file.write(2, "?")
  for number in 1..4 { file.write(number, payload_of(number, after[number])) }
  file.commit([after[0]])
}

fn contents(archive: Path = "db") -> List<u8> {
  file = page_file.open_shared(archive)
  List.filled_by(file.read(0, payload => payload[0]), n => file.read(n, payload => payload[0]))
}

test "a commit leaves just the pages" {
  change()
  expect contents() == after and io.list_names("db") == ["pages"]
}

test "a writer sees its own changes, and they can be discarded" {
  var file = begun()
  file.write(1, "x")
  file.write(3, "y")
  expect [1, 2, 3].map(number => file.read(number, payload => payload[0])) == "xby".bytes
  file.discard()
  _ = take file
  expect contents() == before and io.list_names("db") == ["pages"]
  expect io.read("db/pages").size == 3 * page.size
}

test "a power cut at any point leaves the old pages or the new ones" {
  _ = begun()
  Disk.power_loss_after = each(0..24)
  is_acknowledged = {
    change()
    true
  } catch _ {
    false
  }

  Disk.restart(each(0..10))
  seen = contents()
  expect seen == after or (seen == before and not is_acknowledged)

  // The next writer agrees with what the reader saw.
  _ = begun()
  expect contents() == seen and io.list_names("db") == ["pages"]
}

// Commits `before` as a change of its own. The removal of its journal isn't synced.
fn commit_before() {
  var file = begun()
  for number in 1..3 { file.write(number, payload_of(number, before[number])) }
  file.commit([before[0]])
}

// More than the number of times that a writer changes the disk in these tests.
const max_steps = 22

// Runs `change`, and returns the disk as a kill after that many steps would have left it.
fn disk_after_kill(steps: Int) -> FakeDisk {
  commit_before()
  Disk.snapshot_at = steps
  change()
  expect steps < max_steps or not Disk.has_snapshot()
  Disk.at_snapshot()
}

test "what a writer finds after a kill is there for good" {
  with Fs, Disk, FileInfo, FileControl = disk_after_kill(each(0..=max_steps)) {
    found = contents()

    // An import that's run again and finds all of its messages does no more than this.
    _ = begun()
    Disk.restart(each(0..16))
    expect contents() == found
  }
}

test "a power cut while recovering from a kill leaves the old pages or the new ones" {
  with Fs, Disk, FileInfo, FileControl = disk_after_kill(each(0..=max_steps)) {
    Disk.power_loss_after = each(0..12)
    _ = begun() catch io.Error(_) {}
    Disk.restart(each(0..6))
    expect [before, after].has(contents())
  }
}

test "a change stays with its archive when that's moved, and another takes its name" {
  var file = begun()
  io.rename("db", "moved")
  _ = begun()
  Disk.snapshot_at = each(0..=max_steps)
  for number in 1..4 { file.write(number, payload_of(number, after[number])) }
  file.commit([after[0]])
  expect contents("moved") == after

  // This is what a kill would have left, and what a command on the new archive would have seen.
  with Fs, Disk, FileInfo, FileControl = Disk.at_snapshot() {
    expect contents() == before and io.list_names("db") == ["pages"]
    expect [before, after].has(contents("moved"))
  }
}

// Leaves a change that's committed, but not yet copied into place.
fn leave_journal() {
  var file = begun()
  for number in 1..4 { file.write(number, payload_of(number, after[number])) }
  file.write_to_draft(0, [after[0]])
  io.rename("db/journal.new", "db/journal")
}

test "a reader sees a committed journal, and leaves it for the next writer" {
  leave_journal()
  expect contents() == after and io.exists("db/journal")
  _ = begun()
  expect contents() == after and not io.exists("db/journal")
}

test "a journal of an earlier version, whose slots are all full, is read and applied" {
  _ = begun()
  io.save("db/journal", [1, 2, 3, 0].flat_map(number => {
    concat([u64(number).le_bytes(), page.seal(number, [after[number]])])
  }))

  expect contents() == after
  _ = begun()
  expect contents() == after and not io.exists("db/journal")
}

test "a page that's written again leaves nothing of a full version in the journal" {
  sizes = [each(1, 12, 13, 4000), each(1, 12, 13, 4000), each(1, 12, 13, 4000)]
  var file = begun()
  for version, size in sizes { file.write(1, List.filled(size, u8('x' + version))) }
  file.write_to_draft(0, [before[0]])
  draft = io.read("db/journal.new")
  expect not draft.contains("x".repeat(13)) and not draft.contains("y".repeat(13))

  io.rename("db/journal.new", "db/journal")
  _ = take file
  _ = begun()
  expect io.read("db/pages")[page.size..2 * page.size] == page.seal(1, "z".repeat(sizes[2]))
}

test "a damaged journal is reported, and none of it is applied" {
  leave_journal()
  pages = io.read("db/pages")
  var left = io.read("db/journal")
  second_slot = 8 + 16  // The first has a page's number, and a short image.
  match each(0..6) {
    0 => left.truncate(second_slot + 8 + page.size)
    1 => left.truncate(left.size - 1)
    2 => left[second_slot + 100] ^= 1
    3 => left[second_slot + 7] = 0xff
    4 => left[each(0, second_slot) + 6] ^= 1  // This says whether the slot is short.
    else => left[20] ^= 1
  }

  io.save("db/journal", left)
  expect contents() fails Damaged { .. }
  expect begun() fails Damaged { .. }
  expect io.read("db/pages") == pages
}

// Leaves the journal of a real commit, with none of it copied into place.
fn fail_to_apply() {
  for step in 0..max_steps {
    _ = begun()
    Disk.failing_changes = [step]
    change() catch io.Error(_) {}
    Disk.failing_changes = []
    if io.exists("db/journal") { return }
  }

  panic("it never committed")
}

test "a page 0 that a power cut has torn is recovered" {
  fail_to_apply()
  io.open_to_write("db/pages").write_at(each(0, 2048, page.size - 4), "torn")
  expect contents() == after
  _ = begun()
  expect contents() == after and io.list_names("db") == ["pages"]
}

test "a journal whose origin is cut short is reported" {
  fail_to_apply()
  left = io.read("db/journal")
  io.save("db/journal", left[..left.size - each(1, 10, 20)])
  expect contents() fails Damaged { page: 0, problem: "the journal is garbled" }
}

test "a file that has lost pages isn't written to" {
  _ = begun()
  io.save("db/pages", io.read("db/pages")[..2 * page.size])
  expect contents() fails Damaged { page: 2, .. }
  expect begun() fails Damaged { page: 2, .. }
}

test "a reader that lets writers in is told of a change, but not of a journal that it had" {
  leave_journal()
  var file = page_file.open_shared("db")
  expect not file.unlock_during(() => {})
  expect file.unlock_during(() => {
    var writer = begun()
    for number in [1, 4] { writer.write(number, "x") }
    writer.commit([5])
  })

  expect List.filled_by(4, i => file.read(1 + i, payload => payload[0])) == "xBCx".bytes
}
