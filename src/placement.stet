// How to make room in a leaf that an insert has overfilled. Nothing here touches a file.
import ./entry
import ./leaf { Leaf, bytes_of, capacity }
import ./pattern { Direction }

// A leaf that fitted before its latest insert, and doesn't now.
pub fn is_overfull(own: Leaf, inserted_at: Size) -> Bool {
  inserted_at < own.entries.size
    and capacity < own.used <= capacity + own.entries[inserted_at].size()
}

// Splits a leaf at a run's growing point, and returns the upper part. Whatever was ahead of the run
// is set aside, so that the run can go on to fill its page. Once it has, the new entry starts the
// next one.
pub fn split_at_growing_point(edit own: Leaf, at: Size, direction: Direction) -> Leaf {
  require is_overfull(own, at)
  claim own.entries + result.entries == old own.entries
  claim own.fits() and result.fits() and own.entries.size > 0 and result.entries.size > 0

  // The run stays at the edge of its page, unless that has no room for the new entry.
  claim if direction == :ascending {
    own.entries.size == at + 1
      or (own.entries.size == at and own.used + (old own.entries)[at].size() > capacity)
  }

  claim if direction == :descending {
    own.entries.size == at
      or (own.entries.size == at + 1 and result.used + (old own.entries)[at].size() > capacity)
  }

  through_new = own.entries[..at + 1].sum(each => each.size())
  from_new = own.used - through_new + own.entries[at].size()
  new_goes_left = match direction {
    :ascending => through_new <= capacity
    :descending => from_new > capacity
  }

  own.split_off(if new_goes_left { at + 1 } else { at })
}

// Parts a new first or last entry from all the others, and returns the upper part.
pub fn split_at_edge(edit own: Leaf, at: Size) -> Leaf {
  require is_overfull(own, at), at == 0 or at == own.entries.size - 1
  claim own.entries + result.entries == old own.entries
  claim own.fits() and result.fits() and own.entries.size > 0 and result.entries.size > 0
  claim (if at == 0 { own.entries } else { result.entries }) == [(old own.entries)[at]]

  own.split_off(if at == 0 { 1 } else { at })
}

// Turns two leaves that can't hold their entries into three, and returns the middle one.
pub fn split_in_three(edit left: Leaf, edit right: Leaf) -> Leaf {
  require left.comes_before(right)
  require capacity < left.used + right.used <= 2 * capacity + entry.max_size
  claim left.entries + result.entries + right.entries == old left.entries + old right.entries
  claim left.fits() and result.fits() and right.fits()
  claim left.entries.size > 0 and result.entries.size > 0 and right.entries.size > 0

  left.append(replace(edit right, leaf.empty()), keep: :latest_trails)
  var middle = left.split_off(cut_near(left, left.used / 3))
  right = middle.split_off(cut_near(middle, middle.used / 2))
  middle
}

// Splits a leaf that has no neighbors, and returns the upper half.
pub fn split_in_half(edit own: Leaf) -> Leaf {
  require capacity < own.used <= capacity + entry.max_size
  claim own.entries + result.entries == old own.entries
  claim own.fits() and result.fits() and own.entries.size > 0 and result.entries.size > 0

  own.split_off(cut_near(own, own.used / 2))
}

// Returns the number of leading entries whose size comes closest to `target` bytes.
fn cut_near(whole: Leaf, target: Size) -> Size {
  require target <= whole.used
  claim result <= whole.entries.size
  claim (bytes_of(whole.entries[..result]) - target).abs() <= entry.max_size / 2

  var before = 0
  for at, each in whole.entries {
    invariant before == bytes_of(whole.entries[..at]) and before <= target + entry.max_size / 2

    if 2 * (target - before) <= each.size() { return at }
    before += each.size()
  }

  whole.entries.size
}
