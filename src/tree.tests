import io
import random
import system { FakeDisk }
import ./archive
import ./audit
import ./branch
import ./page { Damaged }
import ./sample_archive { delete_all, scanned, store_all }
import ./samples { Message, at, wide }

with Fs, Disk, FileInfo, FileControl = FakeDisk.new()

test "a repeat is skipped, and another text under the same key is refused" {
  text = List.filled(each(0, 5, 5000), u8('a'))
  archive.change("db", edits: (edit pages) => {
    expect insert(edit pages, at(1, 1), text) == :stored
    expect insert(edit pages, at(1, 1), text) == :repeat
    expect insert(edit pages, at(1, 1), text + ['b']) fails Conflict { key: at(1, 1) }
    if text.size > 0 {
      expect insert(edit pages, at(1, 1), text[1..] + ['b']) fails Conflict { key: at(1, 1) }
      expect insert(edit pages, at(1, 1), text[1..]) fails Conflict { key: at(1, 1) }
    }
  })

  expect scanned() == [(at(1, 1), text)]
}

test "keys at the ends of their range are stored like any others" {
  ends = [Int.min_value(), Int.min_value() + 1, -1, 0, Int.max_value() - 1, Int.max_value()]
  ordered = ends.flat_map(c => ends.map(time => (at(c, time), List.filled(990, u8('x')))))
  stride = each(1, 35, 11)
  store_all(List.filled_by(36, i => ordered[i * stride % 36]))
  expect scanned() == ordered
  for time in ends {
    expect scanned(Selection { from: time }) == ordered.filter(message => message.0.time >= time)
    expect scanned(Selection { to: time }) == ordered.filter(message => message.0.time <= time)
  }
}

test "a scan of some times jumps over the leaves that have only others" {
  store_all(List.filled_by(1200, i => (at(i / 400, i % 400), List.filled(990, u8('x')))))
  reads = Disk.read_at.calls.size
  expect scanned(Selection { from: 200, to: 201 }).size == 6
  expect 3 < Disk.read_at.calls.size - reads < 20
}

table Order | step: Int {
  forward   | 1
  backward  | -1
  striding  | 7
  scattered | 389
}

table Length | least: Size | spread: Size {
  tiny       | 0           | 1
  usual      | 20          | 200
  widest     | 990         | 1
  mixed      | 0           | 1200
}

type Burst { conversation: Small, start: u8, order: Order, count: u8, length: Length }
type Small = Int where 0 <= it <= 2
type Bursts = List<Burst> where it.size <= 8

test "scans agree with a plain map" (bursts: Bursts, seed: u64, from: Small, time: u8) {
  var rng = random.new(seed), model = Map<Key, List<u8>>()
  store_all([])
  for burst in bursts {
    var messages = List<Message>()
    for i in 0..Int(burst.count) {
      new = at(burst.conversation, (4 * Int(burst.start) + i * burst.order.step).floor_mod(1009))
      size = burst.length.least + rng.below(burst.length.spread)
      messages.push((new, model.get_or_insert(new, List.filled(size, u8(rng.below(256))))))
    }

    store_all(messages)
  }

  expected = model.map((stored, text) => (stored, copy text)).sorted_by(message => message.0)
  expect scanned() == expected

  chosen = Selection { first_conversation: from, last_conversation: 1, from: time, to: 600 }
  expect scanned(chosen) == expected.filter(((stored, _)) => {
    from <= stored.conversation <= 1 and time <= stored.time <= 600
  })
}

test "a leaf that has another's keys is damage" {
  store_all(List.filled_by(12, i => (at(1, i), List.filled(990, u8('x')))))
  archive.change("db", edits: (edit pages) => {
    first = pages.read_leaf(1, held => held)
    pages.edit_leaf(2) = first
  })

  expect scanned() fails Damaged { page: 2, .. }
}

// A disk may say that it has written a page, and keep the old one.
test "a branch whose split was lost is damage, and no scan passes over it" {
  per_branch = 4 * (branch.max_fences + 1)
  store_all(wide(1, List.filled_by(per_branch, i => 2 * i)))
  (old_root, old_contents) = (archive.open_to_read("db").header.root, io.read("db/pages"))

  // This adds a leaf in the middle, so the fence that rises to the new root is new too.
  store_all(wide(1, [per_branch - 5]))
  start = old_root * page.size
  io.open_to_write("db/pages").write_at(start, old_contents[start..start + page.size])
  expect scanned() fails Damaged { page: old_root, .. }
}

// Two full leaves, and the start of a text page.
const committed: List<Message> =
  wide(1, List.filled_by(8, i => 10 * i)) + [(at(0, 0), List.filled(1000, u8('y')))]

// These shift entries, turn two leaves into three and go on in that text page.
const pending: List<Message> = wide(1, [15, 55, 5, 35]) + [(at(0, 1), List.filled(5000, u8('z')))]

fn in_order(messages: [Message]) -> List<Message> { messages.sorted_by(message => message.0) }

// The commands' cache is too large for their tests to fill. With none, each page that's changed is
// written before the next insert.
test "a change that outgrows the cache leaves the committed pages alone until its commit" {
  store_all(committed)
  before = io.read("db/pages")
  archive.change("db", 0, (edit pages) => {
    for (new, text) in pending {
      _ = insert(edit pages, new, text)
      pages.trim()
      expect io.read("db/pages").starts_with(before) and io.exists("db/journal.new")
    }

    expect pages.header.tally.three_way_splits > 0 and pages.header.tally.shifts > 0
  })

  expect scanned() == in_order(committed + pending)
}

test "a power cut in a change that outgrows the cache stores all of its messages or none" {
  store_all(committed)
  steps = each(0..=50)
  Disk.power_loss_after = steps
  is_acknowledged = {
    store_all(pending, cache_pages: 0)
    true
  } catch io.Error(_) {
    false
  }

  expect is_acknowledged or steps < 50
  Disk.restart(each(0..4))
  seen = scanned()
  expect seen == in_order(committed + pending)
    or (seen == in_order(committed) and not is_acknowledged)

  store_all(pending)
  expect scanned() == in_order(committed + pending)
  var pages = archive.open_to_read("db")
  audit.check(edit pages)
}

test "a scan stops at a damaged page of any kind, and gives only sound messages until then" {
  store_all(committed + pending)
  var contents = io.read("db/pages")
  expect contents.size == 8 * page.size  // The header, a branch, four leaves and two text pages.
  number = each(1..8)
  contents[number * page.size + 40] ^= 1
  io.save("db/pages", contents)

  var pages = archive.open_to_read("db"), seen = List<Message>()
  expect scan(
    edit pages,
    selection.everything,
    (edit _open, found, text) => seen.push((found, copy text)),
  ) fails Damaged { page: number, problem: "its checksum is wrong" }
  expect seen == in_order(committed + pending)[..seen.size]
}

// Ascending and descending runs, and scattered inserts, with short texts and long ones.
fn draw_messages(edit rng: random.Rng, count: Size) -> List<Message> {
  (conversation, start, step) = (rng.below(3), rng.below(1 << 50), rng.below(3) - 1)
  List.filled_by(count, i => {
    new = if step == 0 {
      at(rng.below(3), rng.below(1 << 50))
    } else {
      at(conversation, start + i * step)
    }

    (new, List.filled(rng.below(1200), u8(rng.below(256))))
  })
}

// If the disk fails at one of its steps, it may leave a draft, or a journal that's copied in part.
fn try_to_store(messages: [Message], failing_step: Int) {
  Disk.failing_changes = [failing_step]
  store_all(messages) catch io.Error(_) {}
  Disk.failing_changes = []
}

// Scans the archive, and has `meanwhile` write to it after each message.
fn scanned_slowly(chosen: Selection, meanwhile: fn(Int)) -> List<Message> {
  var pages = archive.open_to_read("db"), found = List<Message>()
  _ = scan(edit pages, chosen, (edit open, stored, text) => {
    found.push((stored, copy text))
    open.unlock_during(() => meanwhile(found.size))
  })

  found
}

test "a scan gives the archive as it began, whatever is stored meanwhile" (seed: u64, from: Small) {
  var rng = random.new(seed)
  store_all([])
  for _ in 0..1 + rng.below(4) { try_to_store(draw_messages(edit rng, 20), rng.below(80)) }

  chosen = Selection { first_conversation: from }
  expected = scanned(chosen)
  seen = scanned_slowly(chosen, _ => {
    if rng.below(4) == 0 {
      try_to_store(draw_messages(edit rng, rng.below(30)), rng.below(60))
    }
  })

  expect seen == expected
}

test "a scan gives the archive as it began, if writers stop at any step before or during it" {
  max_steps = 24
  store_all(committed)
  try_to_store(pending, each(0..=max_steps))
  (expected, steps) = (scanned(), each(0..=2 * max_steps))
  later = wide(1, [45, 46, 65, 75, 80, 25])
  seen = scanned_slowly(selection.everything, count => if count == 1 { try_to_store(later, steps) })
  expect seen == expected
  expect steps < 2 * max_steps or scanned() == in_order(expected + later)
}

test "a scan goes on when the tree grows taller under it" {
  before = wide(1, List.filled_by(each(3, 12), i => 1000 * i))
  store_all(before)
  more = wide(1, List.filled_by(4 * (branch.max_fences + 2), i => 1 + i))
  expect scanned_slowly(selection.everything, count => if count == 1 { store_all(more) }) == before
  expect archive.open_to_read("db").header.height == 2
}

fn try_to_delete(chosen: Selection, failing_step: Int) {
  Disk.failing_changes = [failing_step]
  _ = delete_all(chosen) catch io.Error(_) {}
  Disk.failing_changes = []
}

// Long texts that differ each time, under the same few keys.
fn draw_long_texts(edit rng: random.Rng) -> List<Message> {
  List.filled_by(60, i => {
    (at(i / 20, i % 20), List.filled(rng.below(1024 << rng.below(4)), u8(rng.below(256))))
  })
}

test "a scan leaves out only deleted messages, and gives none that took their place" (seed: u64) {
  var rng = random.new(seed), deleted = Set<Key>()
  expected = draw_long_texts(edit rng)
  store_all(expected)
  seen = scanned_slowly(selection.everything, _ => {
    if rng.below(4) > 0 { return }
    from = rng.below(20)
    chosen = selection.matching([none, some(rng.below(3))][rng.below(2)], from, from + rng.below(9))
    try_to_delete(chosen, rng.below(150))

    stored = Set.of(scanned().map(message => message.0))
    deleted.extend(expected.map(message => message.0).filter(had => not stored.has(had)))
    others = draw_long_texts(edit rng).filter(message => not stored.has(message.0))
    try_to_store(others, rng.below(150))
  })

  expect seen == expected.filter(message => seen.has(message) or not deleted.has(message.0))
}

test "a scan goes on when the tree shrinks to one leaf under it, and its pages are used again" {
  before = wide(1, List.filled_by(4 * (branch.max_fences + 2), i => i))
  store_all(before)
  seen = scanned_slowly(selection.everything, count => {
    if count > 1 { return }
    _ = delete_all(Selection { to: before.size - 2 })
    store_all([(at(1, 1), List.filled(1_000_000, u8('z')))])
  })

  expect seen == [before[0], before[before.size - 1]]
}
