// Runs as a chat archive really gets them: in a drawn order and at uneven speeds, among stray
// inserts, and over many commands.
import io
import random
import system { FakeDisk }
import ./archive
import ./audit
import ./index { Spot }
import ./key { Key }
import ./leaf { Leaf }
import ./pager { Pager }
import ./sample_archive { put }
import ./samples { at, overhead, room }
import ./tree

with Fs, Disk, FileInfo, FileControl = FakeDisk.new()

// Its times are even, which leaves the odd ones for messages that come late.
type Run {
  conversation: Int,
  step: Int,
  text_size: Size,
  count: Int = 0,
  was_interrupted: Bool = false,  // by a stray in its leaf, since its latest insert
}

fn Run.key_at(self, position: Int) -> Key { at(@conversation, @step * (position + 1)) }
fn Run.tip(self) -> Key { @key_at(@count - 1) }

fn Run.has(self, stored: Key) -> Bool {
  stored.conversation == @conversation and stored.time % 2 == 0 and stored.time * @step > 0
}

type Shape = forward | backward | both_ways
type Shapes = List<Shape> where 1 <= it.size <= 4

type Traffic {
  rng: random.Rng,
  runs: List<Run>,
  turns: List<Size>,  // a faster run is listed more often
  inserts: List<(Key, Size)> = [],

  // The messages whose pages needn't be full: those where a run starts, and those in a page that a
  // stray's overflow may have taken entries from.
  excused: Set<Key> = Set(),
}

fn Traffic.new(shapes: Shapes, seed: u64) -> Traffic {
  var rng = random.new(seed), runs = List<Run>(), turns = List<Size>()
  for position, shape in shapes {
    for step in [2, -2] {
      if shape == (if step > 0 { Shape.backward } else { :forward }) { continue }
      turns.grow_by(1 + rng.below(4), runs.size)
      runs.push(Run { conversation: 2 * position + 1, step, text_size: 100 + rng.below(891) })
    }
  }

  Traffic { rng, runs, turns }
}

fn Traffic.extend(edit self, edit pages: Pager, which: Size) {
  edit run = @runs[which]
  (run.count, run.was_interrupted) = (run.count + 1, false)
  (new, size) = (run.tip(), run.text_size)
  put(edit pages, new, size)
  @inserts.push((new, size))
}

// A stray is one of a run's messages that comes late, or is in a conversation beside the runs'.
fn Traffic.draw_stray(edit self) -> Key {
  run = @runs[@rng.below(@runs.size)]
  match @rng.below(4) {
    0 => at(run.conversation, run.tip().time - run.step / 2)
    1 => at(run.conversation, run.key_at(@rng.below(run.count)).time - run.step / 2)
    else => at(run.conversation + 2 * @rng.below(2) - 1, @rng.below(1 << 40))
  }
}

fn keys_at(edit pages: Pager, spot: Spot?) -> List<Key> {
  found = spot else return []
  pages.read_leaf(found.page, held => held.entries.map(entry => entry.key))
}

fn Traffic.add_stray(edit self, edit pages: Pager) {
  (new, size) = (@draw_stray(), @rng.below(300))
  own = index.locate(edit pages, new)
  if keys_at(edit pages, own).has(new) { return }

  // A run is steady as long as no two strays come into its leaf in a row.
  if @runs.any(run => run.was_interrupted and own.covers(run.tip())) { return }
  if pages.read_leaf(own.page, held => held.used) + overhead + size <= room {
    put(edit pages, new, size)
  } else {
    @excused.extend(keys_at(edit pages, own))
    (left, right) = (index.left_of(edit pages, own), index.right_of(edit pages, own))
    beside = keys_at(edit pages, left) + keys_at(edit pages, right)
    splits = pages.header.tally.three_way_splits
    put(edit pages, new, size)
    if pages.header.tally.three_way_splits > splits { @excused.extend(beside) }
  }

  @inserts.push((new, size))
  for edit run in @runs {
    if own.covers(run.tip()) { run.was_interrupted = true }
  }
}

// One insert in `stray_odds` is a stray. Commands have from 1 to 64 inserts, and caches of any
// size.
fn Traffic.play(edit self, stray_odds: Int) {
  archive.change("db", edits: (edit pages) => {
    for turn in 0..12 * @runs.size { @extend(edit pages, turn % @runs.size) }
  })

  @excused.extend(@inserts.map(insert => insert.0))
  while @inserts.size < 250 * @runs.size {
    archive.change("db", @rng.below(20), (edit pages) => {
      for _ in 0..1 << @rng.below(7) {
        if @rng.below(stray_odds) == 0 {
          @add_stray(edit pages)
        } else {
          @extend(edit pages, @turns[@rng.below(@turns.size)])
        }
      }
    })
  }
}

// The leaves that a run has passed through and left, with the size of that run's texts.
fn Traffic.pages_behind(self) -> List<(Leaf, Size)> {
  var pages = archive.open_to_read("db"), behind = List<(Leaf, Size)>()
  audit.check(edit pages)
  tree.each_leaf(edit pages, visit: (edit _open, spot, held) => {
    if @runs.any(run => spot.covers(run.tip())) { return }
    if held.entries.any(entry => @excused.has(entry.key)) { return }
    for run in @runs {
      if held.entries.any(entry => run.has(entry.key)) { behind.push((held, run.text_size)) }
    }
  })

  behind
}

test "runs in a drawn order leave full pages behind them" (
  shapes: Shapes,
  seed: u64,
  is_noisy: Bool,
) {
  var traffic = Traffic(shapes, seed)
  traffic.play(if is_noisy { 10 } else { 1000 })
  for (held, size) in traffic.pages_behind() { expect held.used + overhead + size > room }
}

test "strays excuse fewer than half of the messages from being in full pages" {
  var traffic = Traffic([:both_ways, :forward, :backward], each(1, 2, 3))
  traffic.play(10)
  judged = traffic.pages_behind().sum(behind => behind.0.entries.size)
  expect 2 * judged > traffic.inserts.size
}

test "where the commands end makes no difference to the file" (shapes: Shapes, seed: u64) {
  var traffic = Traffic(shapes, seed)
  traffic.play(4)
  archive.change("at once", edits: (edit pages) => {
    for (new, size) in traffic.inserts { put(edit pages, new, size) }
  })

  expect io.read("at once/pages") == io.read("db/pages")
}

// Messages that were stored earlier, in a few conversations on either side of a gap.
type Earlier { is_above: Bool, order: Order, pages: PageCount, has_extra: Bool }
type Order = rising | falling | scattered
type PageCount = Int where 0 <= it <= 3
type Past = List<Earlier> where it.size <= 4

const gap_end = 1_000_000

// Whole pages are the likeliest to leave a run's tip at the edge of a full leaf.
fn store_earlier(edit pages: Pager, edit rng: random.Rng, earlier: Earlier, size: Size) {
  conversation = if earlier.is_above { gap_end + rng.below(3) } else { -rng.below(3) }
  (start, extra) = (rng.below(1 << 30), if earlier.has_extra { 1 + rng.below(9) } else { 0 })
  for i in 0..earlier.pages * (room / (overhead + size)) + extra {
    time = match earlier.order {
      :rising => start + i
      :falling => start - i
      :scattered => rng.below(1 << 30)
    }

    put(edit pages, at(conversation, time), size)
  }
}

// A run through the gap, which goes on to another conversation after each `stay` messages.
type Passage { is_upward: Bool, stay: Int, stride: Int, keys: List<Key> = [] }

fn Passage.extend(edit self, edit pages: Pager, size: Size) {
  (distance, time) = (1 + @keys.size / @stay * @stride, @keys.size)
  new = if @is_upward { at(distance, time) } else { at(gap_end - distance, -time) }
  put(edit pages, new, size)
  @keys.push(new)
}

type Passages = upward | downward | toward_each_other

test "runs through any number of conversations fill their pages, whatever was there before" (
  past: Past,
  passages: Passages,
  seed: u64,
) {
  var rng = random.new(seed), runs = List<Passage>()
  size = 200 + rng.below(791)
  per_page = room / (overhead + size)
  for is_upward in [true, false] {
    if passages == (if is_upward { Passages.downward } else { :upward }) { continue }
    stay = [1, 2, per_page, 1 + rng.below(3 * per_page), 1 << 30][rng.below(5)]
    runs.push(Passage { is_upward, stay, stride: [1, 50][rng.below(2)] })
  }

  archive.change("db", edits: (edit pages) => {
    for earlier in past { store_earlier(edit pages, edit rng, earlier, size) }
    for turn in 0..10 * runs.size { runs[turn % runs.size].extend(edit pages, size) }
    while runs.any(run => run.keys.size < 10 + 8 * per_page) {
      runs[rng.below(runs.size)].extend(edit pages, size)
    }

    // A page is behind a run if it has only that run's messages, and neither of its ends.
    for run in runs {
      var passed = Set.of(run.keys[10..run.keys.size - 1]), judged = 0
      tree.each_leaf(edit pages, visit: (edit _open, _, held) => {
        if not held.entries.all(entry => passed.has(entry.key)) { return }
        expect held.entries.size == per_page
        judged += 1
      })

      expect judged >= 6
    }
  })
}
