import ./entry { EntrySize }
import ./samples { entry_of, leaf_of, times_in }

// Forty entries of 100 bytes fill a leaf, so this one is overfull.
fn overfull() -> Leaf { leaf_of(List.filled_by(41, i => i)) }

fn counts_after_run(at: Size, direction: Direction) -> (Int, Int) {
  var own = overfull()
  upper = split_at_growing_point(edit own, at, direction)
  expect times_in(own) + times_in(upper) == times_in(overfull())
  (own.entries.size, upper.entries.size)
}

test counts_after_run {
  40, :ascending  => (40, 1)
  0, :descending  => (1, 40)
  10, :ascending  => (11, 30)
  10, :descending => (10, 31)
  0, :ascending   => (1, 40)
  40, :descending => (40, 1)
}

test "two full leaves become three even ones" {
  var left = overfull(), right = leaf_of(List.filled_by(40, i => 41 + i))
  middle = split_in_three(edit left, edit right)
  expect [left.used, middle.used, right.used] == [2700, 2700, 2700]
  expect times_in(left) + times_in(middle) + times_in(right) == List.filled_by(81, i => i)
}

type Sizes = List<EntrySize> where it.size > 0

// A leaf that's one entry too full, with these sizes over and over.
fn overfull_with(sizes: Sizes) -> Leaf {
  var own = leaf.empty(), time = 0
  while own.fits() {
    _ = own.insert(entry_of(time, sizes[time % sizes.size]))
    time += 1
  }

  own
}

test "halves differ by one entry at most" (sizes: Sizes) {
  var own = overfull_with(sizes)
  upper = split_in_half(edit own)
  expect (own.used - upper.used).abs() <= (sizes.max() else 0) + 1
}
