import codec
import file_changes
import io
import random
import system { FakeDisk }
import ./archive
import ./header { Header }
import ./leaf { Leaf }
import ./page
import ./sample_archive { checked_leaves, delete_all, scanned, store_all }
import ./samples { Message, at, overhead, room, wide }

with Fs, Disk, FileInfo, FileControl = FakeDisk.new()

fn committed() -> Header { archive.open_to_read("db").header }

// A text that's one mark over and over, so that any 9 bytes of it tell which it is.
fn text_of(serial: Int, size: Size) -> List<u8> {
  copy "<{serial.zero_pad(3)}>".repeat(size / 5 + 1).bytes[..size]
}

// The serial numbers of the texts that the archive's files have a part of.
fn serials_on_disk() -> Set<Int> {
  var found = Set<Int>()
  for name in io.list_names("db") {
    for part in io.read("db/{name}").split('<') {
      if part.get(3) == '>' and part[..3].parse_digits(10) is some(serial) {
        found.add(Int(serial))
      }
    }
  }

  found
}

// Runs in either direction and scattered inserts, of texts that may be short or long.
fn draw_messages(edit rng: random.Rng, first_serial: Int) -> List<Message> {
  (conversation, start, step) = (rng.below(4), rng.below(200), rng.below(3) - 1)
  most = [100, 990, 1500, 9000][rng.below(4)]
  List.filled_by(rng.below(80), i => {
    new = if step == 0 {
      at(rng.below(4), rng.below(200))
    } else {
      at(conversation, start + i * step)
    }

    (new, text_of(first_serial + i, 10 + rng.below(most)))
  })
}

data Options { conversation: Int?, from: Int?, to: Int? }

fn draw_options(edit rng: random.Rng) -> Options {
  start = rng.below(240) - 20
  Options {
    conversation: if rng.below(2) == 0 { rng.below(4) } else { none },
    from: if rng.below(4) > 0 { start } else { none },
    to: if rng.below(4) > 0 { start + rng.below(1 << rng.below(9)) } else { none },
  }
}

fn Options.names(self, stored: Key) -> Bool {
  if @conversation is some(only) and stored.conversation != only { return false }
  if @from is some(from) and stored.time < from { return false }
  @to is not some(to) or stored.time <= to
}

fn Options.selection(self) -> Selection { selection.matching(@conversation, @from, @to) }

fn expect_closed_up(before: [Leaf], options: Options) {
  var survivors = Set<Key>()
  for held in before.filter(held => held.entries.any(entry => options.names(entry.key))) {
    survivors.extend(held.entries.map(entry => entry.key))
  }

  after = checked_leaves()
  for i in 1..after.size {
    pair = after[i - 1].entries + after[i].entries
    expect after[i - 1].entries.size > 0 and after[i].entries.size > 0
    if pair.any(entry => survivors.has(entry.key)) {
      expect after[i - 1].used + after[i].used > room
    }
  }
}

test "deletes agree with a plain map, erase their texts and close up the leaves" (seed: u64) {
  var rng = random.new(seed), model = Map<Key, List<u8>>()
  for round in 0..12 {
    size_before = if round == 0 { 2 * page.size } else { io.read("db/pages").size }
    drawn = draw_messages(edit rng, 80 * round)
    store_all(drawn.map(((new, text)) => (new, model.get_or_insert(new, text))), rng.below(20))
    expect io.read("db/pages").size == size_before or committed().free_count == 0
    if rng.below(3) == 0 { continue }

    (options, before, had) = (draw_options(edit rng), checked_leaves(), committed())
    expect delete_all(options.selection(), rng.below(20))
      == model.count((stored, _) => options.names(stored))
    model.retain((stored, _) => not options.names(stored))
    expect scanned() == model.map((stored, text) => (stored, copy text)).sorted_by(kept => kept.0)
    expect serials_on_disk()
      .keys()
      .all(serial => { model.any((_, text) => text.starts_with(text_of(serial, 5))) })

    expect committed().tally == had.tally and committed().page_count == had.page_count
    expect_closed_up(before, options)
  }

  _ = delete_all(selection.everything)
  expect checked_leaves().size == 1 and committed().free_count == committed().page_count - 2
  expect serials_on_disk().is_empty()
}

test "a delete can leave what has arrived since, even under a key that came back" (seed: u64) {
  var rng = random.new(seed), model = Map<Key, List<u8>>()
  for round in 0..4 {
    drawn = draw_messages(edit rng, 80 * round)
    store_all(drawn.map(((new, text)) => (new, model.get_or_insert(new, text))))
  }

  (arrived_before, freed) = (committed().arrival_count(), draw_options(edit rng))
  _ = delete_all(freed.selection())
  model.retain((stored, _) => not freed.names(stored))
  early = Set.of(model.keys())
  for round in 4..8 {
    drawn = draw_messages(edit rng, 80 * round)
    store_all(drawn.map(((new, text)) => (new, model.get_or_insert(new, text))))
  }

  options = draw_options(edit rng)
  archive.change("db", rng.below(20), (edit pages) => {
    expect delete(edit pages, options.selection().as_of(arrived_before))
      == early.count(stored => options.names(stored))
  })

  model.retain((stored, _) => not (options.names(stored) and early.has(stored)))
  expect scanned() == model.map((stored, text) => (stored, copy text)).sorted_by(kept => kept.0)
  expect checked_leaves().sum(held => held.entries.size) == model.size
}

test "a tall tree shrinks to what remains, and grows again in the pages that it had" {
  messages = wide(1, List.filled_by(1600, i => i))
  store_all(messages)
  (had, (from, to)) = (committed(), each((0, 1597), (2, 1599), (1, 1598)))
  expect had.height == 2 and delete_all(Selection { from, to }) == 1598
  expect checked_leaves().size == 1 and committed().free_count == had.page_count - 2

  _ = delete_all(selection.everything)
  store_all(messages)
  expect scanned() == messages
    and checked_leaves().size == 400
    and committed().page_count == had.page_count
}

test "keys at the ends of their range are deleted like any others" {
  ends = [Int.min_value(), 0, Int.max_value()]
  messages = ends.flat_map(conversation => wide(conversation, ends))
  store_all(messages)
  options = Options { conversation: each(none, some(each(ends))), from: each(ends), to: each(ends) }
  _ = delete_all(options.selection())
  expect scanned() == messages.filter(message => not options.names(message.0))
}

// Two leaves, and long texts that share a page. The even times are to be deleted.
fn numbered(times: [Int]) -> List<Message> {
  times.map(time => (at(time % 2, time), text_of(time, if time % 3 == 0 { 3000 } else { 900 })))
}

const evens = Selection { last_conversation: 0 }
const max_steps = 50

// After this, a power cut can't bring back a deleted text either.
fn expect_evens_erased() {
  _ = delete_all(evens)
  for _ in 0..2 {
    expect serials_on_disk().keys().all(serial => serial % 2 == 1)
    expect scanned() == numbered([1, 3, 5, 7]) and checked_leaves().size == 1
    Disk.restart(each(0..3))
  }
}

test "a delete erases what a command that was killed at any step left behind" {
  store_all(numbered([0, 1, 2, 3, 4, 5, 6, 7]))
  command = each("import", "import after a delete", "delete")
  if command == "import after a delete" { _ = delete_all(evens) }

  steps = each(0..=max_steps)
  Disk.snapshot_at = steps
  if command == "delete" {
    _ = delete_all(evens, cache_pages: 0)
  } else {
    store_all(numbered([0, 2, 4, 6, 8, 10, 12]), cache_pages: 0)
  }

  expect steps < max_steps or not Disk.has_snapshot()
  with Fs, Disk, FileInfo, FileControl = Disk.at_snapshot() {
    // The system may have saved these by itself.
    for name in io.list_names("db") { io.sync("db/{name}") }
    expect_evens_erased()
  }
}

test "a power cut in a delete that outgrows the cache deletes all of its messages or none" {
  messages = numbered([0, 2, 4, 6, 1, 3, 5, 7])
  store_all(messages)
  steps = each(0..=max_steps)
  Disk.power_loss_after = steps
  is_acknowledged = (delete_all(evens, cache_pages: 0) == 4) catch io.Error(_) { false }
  expect is_acknowledged or steps < max_steps
  Disk.restart(each(0..3))
  expect scanned() == messages[4..] or (scanned() == messages and not is_acknowledged)
  expect_evens_erased()
}

// The name of its file may come back, but that was removed before anything was written.
test "an import's piped input isn't left in the folder by a power cut" {
  store_all([])
  file_changes.spool_with("db", 0, (edit spool) => {
    spool.add(text_of(2, 900))
    Disk.restart(each(0..20))
  })

  expect serials_on_disk().is_empty()
}

// Runs that grow up or down from the time 0, each in a conversation of its own.
type Run { conversation: Int, step: Int, count: Int = 0 }

fn Run.key_at(self, position: Int) -> Key { at(@conversation, @step * position) }

fn extend_all(edit runs: List<Run>, edit rng: random.Rng, count: Int, size: Size) {
  var messages = List<Message>()
  for _ in 0..count {
    for edit run in runs {
      messages.push((run.key_at(run.count), List.filled(size, u8('x'))))
      run.count += 1
    }
  }

  store_all(messages, rng.below(20))
}

// Some of a run's messages but not its latest, or some of those that are in its way.
fn draw_beside(edit rng: random.Rng, run: Run) -> Selection {
  if rng.below(3) == 0 {
    return selection.matching(run.conversation + 2 * rng.below(2) - 1, rng.below(30), none)
  }

  last = max(run.count - 1 - (1 << rng.below(6)), 0)
  ends = [run.key_at(last).time, run.key_at(rng.below(2) * rng.below(last + 1)).time]
  selection.matching(run.conversation, ends.min(), ends.max())
}

test "a run whose latest message remains goes on, and fills the pages behind it" (seed: u64) {
  var rng = random.new(seed)
  size = 200 + rng.below(791)
  per_page = room / (overhead + size)
  var runs = List.filled_by(1 + rng.below(4), i => {
    Run { conversation: 2 * i + 1, step: 2 * rng.below(2) - 1 }
  })

  store_all(List.filled_by(rng.below(60), _ => {
    (at(2 * rng.below(5), rng.below(60)), List.filled(100, u8('s')))
  }))

  extend_all(edit runs, edit rng, 12, size)
  for _ in 0..6 {
    for _ in 0..1 + rng.below(4) {
      _ = delete_all(draw_beside(edit rng, runs[rng.below(runs.size)]))
    }

    (had, tips) = (committed(), runs.map(run => run.key_at(run.count - 1)))
    extend_all(edit runs, edit rng, 2 * per_page + rng.below(2 * per_page), size)

    // No insert was taken for a scattered one.
    expect committed().tally.three_way_splits == had.tally.three_way_splits
    for held in checked_leaves() {
      is_passed =
        held.entries.any(entry => entry.arrival >= had.arrival_count() or tips.has(entry.key))
      has_tip = runs.any(run => held.get(run.key_at(run.count - 1)) is not none)
      expect not is_passed or has_tip or held.used + overhead + size > room
    }
  }
}

// The version before `delete` wrote these pages. Its second text starts at the end of page 2.
fn write_old_archive() {
  heads = [
    "73706c69747320310a863927b82e1b56ff6e997d5e990301040085df483c4a6565a6c830d4000000000004",
    "4c0403000001020103030104000000000000000000000000000000"
      + "010000000000000001000000000000000000000000000000ffff"
      + "02000000000000000000000000000000f10f000000000000"
      + "010000000000000002000000000000000100000000000000ffff"
      + "0200000000000000f10f000000000000e803000000000000"
      + "010000000000000003000000000000000200000000000000ffff"
      + "0300000000000000e803000000000000e803000000000000"
      + "0200000000000000010000000000000003000000000000000500"
      + "73686f7274",
    "540300000000000000f10f" + "61".repeat(4081),
    "540000000000000000d007" + "62".repeat(1000) + "63".repeat(1000),
  ]

  io.make_folders("db")
  io.save(
    "db/pages",
    List
      .filled_by(4, number => {
        page.seal(number, codec.from_hex(heads[number]) else panic("it's hex"))
      })
      .join([]),
  )
}

test "messages of an earlier version are deleted in any order, and their pages used again" {
  write_old_archive()
  var kept: List<Message> = [
    (at(1, 1), List.filled(4081, u8('a'))),
    (at(1, 2), List.filled(1000, u8('b'))),
    (at(1, 3), List.filled(1000, u8('c'))),
    (at(2, 1), copy "short".bytes),
  ]

  while kept.size > 0 {
    expect scanned() == kept and checked_leaves().size == 1
    (gone, text) = kept.remove(each(0..kept.size))
    expect delete_all(selection.only(gone)) == 1 and not io.read("db/pages").contains(text[..5])

    store_all([(at(3, 0), List.filled(9000, u8('z')))])
    expect scanned()[..kept.size] == kept
    _ = delete_all(selection.only(at(3, 0)))
  }

  expect checked_leaves().size == 1 and committed().free_count == committed().page_count - 2
}
