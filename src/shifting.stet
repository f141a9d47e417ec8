// Makes room in an overfull leaf by moving entries sideways, into the leaves next to it.
import ./leaf { Leaf, bytes_of, capacity }
import ./pattern { Direction }

pub type Room = Int where 0 <= it <= capacity

pub data Neighbor { room: Room, has_run: Bool }

// The side of a leaf that's the first or the last.
pub const no_neighbor = Neighbor { room: 0, has_run: false }

pub fn neighbor(beside: Leaf) -> Neighbor {
  require beside.fits()
  claim beside.used + result.room == capacity

  Neighbor { room: capacity - beside.used, has_run: beside.latest_run() is not none }
}

// The leaf keeps its entries `from..to`. Those before go to the left, and those after to the right.
pub data Shift { from: Size, to: Size }

spec fn all_fit(own: Leaf, left: Neighbor, right: Neighbor, from: Int, to: Int) -> Bool {
  0 <= from <= to <= own.entries.size
    and bytes_of(own.entries[..from]) <= left.room
    and bytes_of(own.entries[from..to]) <= capacity
    and bytes_of(own.entries[to..]) <= right.room
}

// Returns none if the neighbors can't help, either alone or together.
pub fn plan(own: Leaf, left: Neighbor, right: Neighbor) -> Shift? {
  require not own.fits()
  claim if result is some(shift) {
    all_fit(own, left, right, shift.from, shift.to) and shift.from < shift.to
  }

  claim if result is none {
    every from in 0..=own.entries.size {
      every to in from..=own.entries.size { not all_fit(own, left, right, from, to) }
    }
  }

  var from = 0, to = own.entries.size, kept = own.used
  var left_room = left.room, right_room = right.room
  loop {
    invariant 0 <= from < to <= own.entries.size and kept == bytes_of(own.entries[from..to])
    invariant left_room == left.room - bytes_of(own.entries[..from])
    invariant right_room == right.room - bytes_of(own.entries[to..])

    (first, last) = (own.entries[from].size(), own.entries[to - 1].size())
    left_takes = should_take(Neighbor { ..left, room: left_room }, first, kept)
    right_takes = should_take(Neighbor { ..right, room: right_room }, last, kept)
    if left_takes and (left_room >= right_room or not right_takes) {
      (from, left_room, kept) = (from + 1, left_room - first, kept - first)
    } else if right_takes {
      (to, right_room, kept) = (to - 1, right_room - last, kept - last)
    } else {
      break
    }
  }

  if kept <= capacity { Shift { from, to } } else { none }
}

// A neighbor takes what it has to, and then more until the two are even, so that the next insert
// needs no shift. But one with a run will fill up by itself, and evening out would only open a hole
// in the page behind that run.
fn should_take(beside: Neighbor, entry_size: Size, kept: Size) -> Bool {
  if entry_size > beside.room { return false }
  if kept > capacity { return true }
  not beside.has_run and beside.room - entry_size >= capacity - (kept - entry_size)
}

// Plans a cut at a run's growing point, after which the entries ahead of the run join the neighbor
// on that side. Otherwise each short run would leave a few of them on a page of their own. Returns
// none if that wouldn't make room.
pub fn plan_for_run(
  own: Leaf,
  at: Size,
  direction: Direction,
  left: Neighbor,
  right: Neighbor,
) -> Shift? {
  require at < own.entries.size
  claim if result is some(shift) { all_fit(own, left, right, shift.from, shift.to) }

  // Nothing behind the run moves.
  claim if result is some(shift) {
    if direction == :ascending {
      shift.from == 0 and shift.to == at + 1
    } else {
      shift.from == at and shift.to == own.entries.size
    }
  }

  (shift, room) = match direction {
    :ascending => (Shift { from: 0, to: at + 1 }, right.room)
    :descending => (Shift { from: at, to: own.entries.size }, left.room)
  }

  kept = own.entries[shift.from..shift.to].sum(each => each.size())
  if kept <= capacity and own.used - kept <= room { shift } else { none }
}

// Moves the entries before `from` to the end of the left neighbor.
pub fn move_left(edit left: Leaf, edit own: Leaf, from: Size) {
  require left.comes_before(own), from < own.entries.size
  claim left.entries == old left.entries + (old own.entries)[..from]
  claim own.entries == (old own.entries)[from..]

  kept = own.split_off(from)
  left.append(replace(edit own, kept), keep: :latest_trails)
}

// Moves the entries from `to` on to the start of the right neighbor.
pub fn move_right(edit own: Leaf, edit right: Leaf, to: Size) {
  require own.comes_before(right), to < own.entries.size
  claim own.entries == (old own.entries)[..to]
  claim right.entries == (old own.entries)[to..] + old right.entries

  had = replace(edit right, own.split_off(to))
  right.append(had, keep: :latest_trails)
}
