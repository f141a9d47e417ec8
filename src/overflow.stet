// Chooses how to make room in an overfull leaf, and carries that out on the tree's pages.
import ./index { Spot }
import ./key { Key }
import ./leaf { Insertion, Leaf }
import ./pager { Pager }
import ./pattern { Direction, Trail }
import ./placement
import ./shifting { Neighbor, Shift }

// An overfull leaf, and those on either side of it.
data Row { left: Spot?, own: Spot, right: Spot? }

pub fn make_room(edit pages: Pager, own: Spot, insertion: Insertion) {
  // A scattered insert only adds a leaf once its neighbors have been found unable to help. A tree
  // of one leaf has none.
  claim before index.add_leaf(_, _, _) {
    insertion.trail.as_run() is not none or old pages.header.height == 0 or found_no_shift(own)
  }

  // A run is never spread over its neighbors, or split anywhere but at its growing point.
  claim if insertion.trail.as_run() is not none { shift_or_split never called }
  claim before cut_for_run(_, row, at, direction) {
    row.own == own and at == insertion.at and insertion.trail.direction == direction
  }

  // An insert at a leaf's edge either shifts, or adds a leaf and takes nothing from a neighbor.
  claim if insertion.is_at_edge {
    split_in_three never called and not (shift_sideways called and index.add_leaf called)
  }

  (left, right) = (index.left_of(edit pages, own), index.right_of(edit pages, own))
  if run_of(edit pages, own, insertion.trail) is some(direction) {
    cut_for_run(edit pages, Row { left, own, right }, insertion.at, direction)
  } else {
    shift_or_split(edit pages, Row { left, own, right }, insertion)
  }
}

// A search for a shift has failed, for this leaf and the room in those that have the keys just
// outside its range.
spec fn found_no_shift(own: Spot) -> Bool {
  any shifting.plan(held, left, right) returned none {
    any index.check_leaf(spot, checked) returned _ { spot == own and checked == held }
      and (own.low == key.lowest or is_room_for(own.low.previous(), left.room))
      and (own.high is not some(high) or is_room_for(high, right.room))
  }
}

// The leaf that's responsible for `wanted` has been read, and has this much room.
spec fn is_room_for(wanted: Key, room: Int) -> Bool {
  any index.check_leaf(spot, held) returned _ {
    index.locate(wanted: wanted) returned spot and held.used + room == leaf.capacity
  }
}

// Large messages fill the first leaf before there are enough of them for a run. That leaf has no
// neighbors and has to split anyway, so there it's enough that all of them are one trail.
fn run_of(edit pages: Pager, own: Spot, trail: Trail) -> Direction? {
  is_whole_tree = pages.header.height == 0
    and index.read_checked_leaf(edit pages, own, held => held.entries.size == trail.length)
  if is_whole_tree { trail.direction } else { trail.as_run() }
}

fn cut_for_run(edit pages: Pager, row: Row, at: Size, direction: Direction) {
  Row { left, own, right } = row
  (to_left, to_right) = (neighbor_at(edit pages, left), neighbor_at(edit pages, right))
  planned = index.read_checked_leaf(edit pages, own, held => {
    shifting.plan_for_run(held, at, direction, to_left, to_right)
  })

  if planned is some(shift) {
    shift_sideways(edit pages, row, shift)
    return
  }

  upper = placement.split_at_growing_point(edit pages.edit_leaf(own.page), at, direction)
  add_after(edit pages, own, upper)
  match direction {
    :ascending => pages.header.tally.ascending_splits += 1
    :descending => pages.header.tally.descending_splits += 1
  }
}

fn shift_or_split(edit pages: Pager, row: Row, insertion: Insertion) {
  // A leaf is only added once the neighbors have been found unable to help.
  claim before index.add_leaf(_, _, _) { shifting.plan returned none }

  Row { left, own, right } = row
  (to_left, to_right) = (neighbor_at(edit pages, left), neighbor_at(edit pages, right))
  planned = index.read_checked_leaf(edit pages, own, held => shifting.plan(held, to_left, to_right))
  if planned is some(shift) {
    shift_sideways(edit pages, row, shift)
  } else if insertion.is_at_edge and (left is not none or right is not none) {
    split_at_edge(edit pages, own, insertion.at)
  } else if right is some(upper) {
    split_in_three(edit pages, own, upper)
  } else if left is some(lower) {
    split_in_three(edit pages, lower, own)
  } else {
    upper = placement.split_in_half(edit pages.edit_leaf(own.page))
    add_after(edit pages, own, upper)
    pages.header.tally.half_splits += 1
  }
}

fn neighbor_at(edit pages: Pager, spot: Spot?) -> Neighbor {
  found = spot else return shifting.no_neighbor
  index.read_checked_leaf(edit pages, found, shifting.neighbor)
}

fn shift_sideways(edit pages: Pager, row: Row, shift: Shift) {
  Row { left, own, right } = row
  var kept = take_leaf(edit pages, own)

  // The right side goes first, since moving entries to the left renumbers the rest.
  if shift.to < kept.entries.size {
    spot = right else panic("a missing neighbor has no room")
    edit upper = pages.edit_leaf(spot.page)
    shifting.move_right(edit kept, edit upper, shift.to)
    fence = leaf.fence_between(kept, upper)
    index.move_fence(edit pages, spot.low, fence)
  }

  if shift.from > 0 {
    spot = left else panic("a missing neighbor has no room")
    edit lower = pages.edit_leaf(spot.page)
    shifting.move_left(edit lower, edit kept, shift.from)
    fence = leaf.fence_between(lower, kept)
    index.move_fence(edit pages, own.low, fence)
  }

  pages.edit_leaf(own.page) = kept
  pages.header.tally.shifts += 1
}

// The insert may be the start of a run, beside the full pages that the last one left.
fn split_at_edge(edit pages: Pager, own: Spot, at: Size) {
  upper = placement.split_at_edge(edit pages.edit_leaf(own.page), at)
  add_after(edit pages, own, upper)

  // It takes the place of a split in three, and the report counts it as one.
  pages.header.tally.three_way_splits += 1
}

fn split_in_three(edit pages: Pager, left: Spot, right: Spot) {
  var upper = take_leaf(edit pages, right)
  middle = placement.split_in_three(edit pages.edit_leaf(left.page), edit upper)
  index.move_fence(edit pages, right.low, leaf.fence_between(middle, upper))
  pages.edit_leaf(right.page) = upper
  add_after(edit pages, left, middle)
  pages.header.tally.three_way_splits += 1
}

// Gives a page of its own to a leaf that was split off the one at `lower`.
fn add_after(edit pages: Pager, lower: Spot, take new: Leaf) {
  // A split in three may have moved keys over this leaf's old fence, so it can't be checked yet.
  fence = pages.read_leaf(lower.page, held => leaf.fence_between(held, new))
  index.add_leaf(edit pages, fence, pages.add(:leaf(new)))
}

// Only one cached page can be edited at a time, so the other of a pair is taken out and put back.
fn take_leaf(edit pages: Pager, spot: Spot) -> Leaf {
  replace(edit pages.edit_leaf(spot.page), leaf.empty())
}
