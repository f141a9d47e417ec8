// The promises about how full the leaves get, tried on whole trees.
import random
import system { FakeDisk }
import ./archive
import ./halving
import ./key { Key }
import ./sample_archive { leaves, put }
import ./samples { at, overhead, room }

with Fs, Disk, FileInfo, FileControl = FakeDisk.new()

type TextSize = Int where 0 <= it <= 990

fn is_full(held: Leaf, size: TextSize) -> Bool { held.used + overhead + size > room }

test "one run leaves every page but its last full" (size: TextSize, is_backward: Bool) {
  archive.change("db", edits: (edit pages) => {
    count = 10 * (room / (overhead + size)) + 1
    for i in 0..count {
      put(edit pages, at(1, if is_backward { -i } else { i }), size)
    }

    from_start = if is_backward { leaves(edit pages).reversed() } else { leaves(edit pages) }
    expect from_start.map(held => is_full(held, size)) == List.filled(10, true) + [false]
  })
}

test "a run in the middle of stored messages fills its pages" (size: TextSize, is_backward: Bool) {
  archive.change("db", edits: (edit pages) => {
    for i in 0..200 { put(edit pages, at(1, i * 10_000), 300) }
    count = 12 * (room / (overhead + size))
    for i in 1..=count {
      put(edit pages, at(1, 1_000_000 + if is_backward { -i } else { i }), size)
    }

    // The first and the last of these hold the run's two ends.
    of_run = leaves(edit pages).filter(held => held.entries.any(entry => entry.arrival >= 200))
    expect of_run.size >= 12
    expect of_run[2..of_run.size - 2].all(held => is_full(held, size))
  })
}

type Conversations = List<Bool> where 1 <= it.size <= 12

test "many runs at once leave full pages behind them" (has_history: Conversations, seed: u64) {
  var rng = random.new(seed)
  size = 100 + rng.below(800)
  archive.change("db", edits: (edit pages) => {
    // Each conversation grows forward, and some get their history backward at the same time.
    for step in 0..12 * (room / (overhead + size)) {
      for conversation, is_importing in has_history {
        put(edit pages, at(conversation, step), size)
        if is_importing { put(edit pages, at(conversation, -1 - step), size) }
      }
    }

    // Past the pages where they began, only the growing ends have room.
    began = 3 * (room / (overhead + size))
    for conversation, is_importing in has_history {
      own = leaves(edit pages).filter(held => held.first_key().conversation == conversation)
      forward = own.filter(held => held.first_key().time > began)
      expect forward.size >= 8 and forward[..forward.size - 1].all(held => is_full(held, size))
      if is_importing {
        backward = own.filter(held => held.last_key().time < -began)
        expect backward.size >= 7 and backward[1..].all(held => is_full(held, size))
      }
    }
  })
}

// At uneven speeds, the faster one comes over the fence between them again and again.
test "two runs that close one gap leave full pages behind them" (size: TextSize, seed: u64) {
  var rng = random.new(seed), low = 0, high = 20 * (room / (overhead + size)) + 40
  upward_share = 1 + rng.below(9)
  archive.change("db", edits: (edit pages) => {
    var started = List<Key>()
    for step in 0..=high {
      goes_up = if step < 20 { step % 2 == 0 } else { rng.below(10) < upward_share }
      new = at(1, if goes_up { low } else { high })
      if goes_up { low += 1 } else { high -= 1 }
      put(edit pages, new, size)
      if step < 20 { started.push(new) }
    }

    // Only the pages where they began, and those where they met, may have room.
    for held in leaves(edit pages) {
      has_met = held.first_key().time <= low + 1 and held.last_key().time >= high - 1
      expect has_met or started.any(new => held.get(new) is not none) or is_full(held, size)
    }
  })
}

test "a run fills its pages as it nears the end of an older one" (
  size: TextSize,
  is_backward: Bool,
) {
  (step, count) = (if is_backward { -1 } else { 1 }, 12 * (room / (overhead + size)))
  archive.change("db", edits: (edit pages) => {
    for i in reverse 0..20 { put(edit pages, at(1, (count + i) * step), 300) }
    for i in 0..count { put(edit pages, at(1, i * step), size) }

    // These have neither its first eight messages nor its last two.
    behind =
      leaves(edit pages).filter(held => held.entries.all(entry => 28 <= entry.arrival < 18 + count))
    expect behind.size >= 8 and behind.all(held => is_full(held, size))
  })
}

test "a run through many conversations fills its pages, beside an older one that faces it" {
  (step, older_count, per_conversation) = (each(1, -1), each(80, 100), each(1, 45))
  archive.change("db", edits: (edit pages) => {
    for i in 0..older_count { put(edit pages, at(1000 * step, -i * step), 74) }
    for i in 0..500 {
      put(edit pages, at(i / per_conversation * step, i * step), 74)
    }

    // These have neither its first eight messages nor its last.
    behind = leaves(edit pages).filter(held => {
      held.entries.all(entry => 8 <= entry.arrival - older_count < 499)
    })

    expect behind.size >= 10 and behind.all(held => is_full(held, 74))
  })
}

// The sizes of the entries in a key's leaf and the two beside it, as they'd be with the key added.
fn sizes_around(edit pages: Pager, new: Key, size: TextSize) -> (List<Int>, Int) {
  own = index.locate(edit pages, new)
  var sizes: List<(Key, Int)> = [(new, overhead + size)], leaf_count = 0
  for spot in [index.left_of(edit pages, own), own, index.right_of(edit pages, own)] {
    found = spot else continue
    pages.read_leaf(found.page, held => {
      sizes.append(held.entries.map(entry => (entry.key, Int(entry.size()))))
    })

    leaf_count += 1
  }

  (sizes.sorted().map(sized => sized.1), leaf_count)
}

// Packing each page to the brim in turn takes the fewest pages.
fn fewest_pages(sizes: [Int]) -> Int {
  var count = 1, used = 0
  for size in sizes {
    if used + size > room { (count, used) = (count + 1, 0) }
    used += size
  }

  count
}

test "a scattered insert adds a leaf only if the neighbors can't help" (seed: u64, varies: Bool) {
  var rng = random.new(seed)
  archive.change("db", edits: (edit pages) => {
    for _ in 0..2500 {
      (new, size) =
        (at(rng.below(5), rng.below(1 << 60)), if varies { rng.below(991) } else { 400 })
      (sizes, leaf_count) = sizes_around(edit pages, new, size)
      before = pages.header
      put(edit pages, new, size)

      // Very rarely, random keys happen to form a run.
      tally = pages.header.tally
      was_run = tally.ascending_splits + tally.descending_splits
        > before.tally.ascending_splits + before.tally.descending_splits
      if pages.header.page_count > before.page_count and not was_run {
        expect fewest_pages(sizes) > leaf_count
      }
    }

    // With two levels of branches, some neighbors had different parents.
    tally = pages.header.tally
    expect pages.header.height == 2
    expect 100 * (tally.ascending_splits + tally.descending_splits) < tally.three_way_splits
    all = leaves(edit pages)
    expect all.sum(held => held.used) * 100 > 78 * room * all.size
  })
}

test "many short runs take fewer leaves than halving would" {
  var rng = random.new(1), inserts = List<halving.Insert>()
  step = each(1, -1)
  archive.change("db", edits: (edit pages) => {
    for _ in 0..1000 {
      conversation = rng.below(1 << 40)
      for i in 0..8 + rng.below(23) {
        put(edit pages, at(conversation, i * step), 74)
        inserts.push(halving.Insert { key: at(conversation, i * step), size: 100 })
      }
    }

    expect leaves(edit pages).size < halving.leaf_count(inserts)
  })
}

// The percentage of the leaves' room that's used after 400 batches of `count` messages.
fn fullness_after_batches(count: Int, key_of: fn(Int, Int) -> Key) -> Int {
  archive.change("db", edits: (edit pages) => {
    for batch in 1..=400 {
      for i in 0..count { put(edit pages, key_of(batch, i), 74) }
    }
  })

  var pages = archive.open_to_read("db")
  100 * 400 * count * (overhead + 74) / (room * leaves(edit pages).size)
}

test "conversations that are imported in turn, each newest first, fill their pages" {
  (count, least) = each((100, 81), (81, 66))
  expect fullness_after_batches(count, (batch, i) => at(batch, count - i)) >= least
}

test "history that comes newest batch first, with each batch oldest first, fills its pages" {
  expect fullness_after_batches(100, (batch, i) => at(1, i - 100 * batch)) >= 81
}

fn keys_by_leaf(edit pages: Pager) -> List<List<Key>> {
  leaves(edit pages).map(held => held.entries.map(entry => entry.key))
}

test "a leaf that's added for an insert at an edge leaves all the others as they were" (
  seed: u64,
  varies: Bool,
) {
  var rng = random.new(seed)
  size = 200 + rng.below(791)
  archive.change("db", edits: (edit pages) => {
    // Lone inserts, bursts and runs, in either direction, in a new conversation or an old one.
    for _ in 0..20 {
      (conversation, start, step) = (rng.below(10), rng.below(1 << 40), 2 * rng.below(2) - 1)
      for i in 0..1 + rng.below(1 << rng.below(6)) {
        new = at(conversation, start + i * step)
        before = keys_by_leaf(edit pages)
        is_inside = before.any(keys => keys.size > 0 and keys[0] < new < keys[keys.size - 1])
        put(edit pages, new, if varies { rng.below(991) } else { size })

        after = keys_by_leaf(edit pages)
        if after.size > before.size > 1 and not is_inside {
          expect after.filter(keys => keys != [new]) == before
        }
      }
    }
  })
}
