// A leaf page: entries in key order, and the history of its latest inserts.
part proofs/leaf

import ./entry { Entry }
import ./key { Key }
import ./page
import ./pattern { Direction, History, Keep, Trail, TrailLength }
import ./selection { Selection }

// The payload starts with the number of entries, the number of trails, and room for each trail's
// position, direction and length. The entries follow.
const trail_size = 3
const head_size = 2 + pattern.max_trails * trail_size

// The bytes that a leaf has for entries. One byte of the payload says what kind of page it is.
pub const capacity = page.payload_size - 1 - head_size

// An insert may take `used` above the capacity, until the tree has made room.
pub type Leaf {
  pub readonly entries: List<Entry> = [],
  pub readonly used: Size = 0,
  history: History = History {},
}
  claim is_ascending(@entries)
  claim @used == bytes_of(@entries)

  // A page has room for only so many trails, and names each one's tip by its position.
  claim @history.trails.size <= pattern.max_trails
  claim every trail in @history.trails { has_tip(@entries, trail) }

spec fn has_tip(entries: [Entry], trail: Trail) -> Bool {
  any each in entries { each.key == trail.tip and each.arrival == trail.arrival }
}

pub spec fn is_ascending(entries: [Entry]) -> Bool {
  every i in 1..entries.size { entries[i - 1].key < entries[i].key }
}

pub spec fn bytes_of(entries: [Entry]) -> Int { entries.sum(each => each.size()) }

pub fn empty() -> Leaf { Leaf {} }

pub fn Leaf.fits(self) -> Bool { @used <= capacity }

// The position of the first entry whose key is `wanted` or above.
pub fn Leaf.position_of(self, wanted: Key) -> Size {
  claim result <= @entries.size
  claim every position, each in @entries { (each.key < wanted) == (position < result) }

  @entries.partition_point(each => each.key < wanted)
}

pub fn Leaf.get(self, wanted: Key) -> read Entry? {
  claim if result is some(found) {
    found.key == wanted and @entries.has(found)
  } else {
    every each in @entries { each.key != wanted }
  }

  at = @position_of(wanted)
  if at < @entries.size and @entries[at].key == wanted { @entries[at] } else { none }
}

// Where an entry went, and the trail that it's now the tip of.
pub data Insertion { at: Size, is_at_edge: Bool, trail: Trail }

pub fn Leaf.insert(edit self, take new: Entry) -> Insertion {
  require @get(new.key) is none
  claim result.at <= old @entries.size
  claim @entries == (old @entries)[..result.at] + [old new] + (old @entries)[result.at..]
  claim result.is_at_edge
    == ((every had in old @entries { old new.key < had.key })
      or (every had in old @entries { had.key < old new.key }))

  at = @position_of(new.key)
  trail = @history.record(new.key, new.arrival, @entries.get(at - 1)?.key, @entries.get(at)?.key)
  @used += new.size()
  @entries.insert(at, new)
  Insertion { at, is_at_edge: at == 0 or at == @entries.size - 1, trail }
}

// Removes and returns the chosen entries. A trail ends if its tip is one of them.
pub fn Leaf.remove(edit self, chosen: Selection) -> List<Entry> {
  claim @entries == (old @entries).filter(
    each => not chosen.covers(each.key) or each.arrival >= chosen.arrived_before
  )
  claim result == (old @entries).filter(
    each => chosen.covers(each.key) and each.arrival < chosen.arrived_before
  )

  removed = @entries.filter(each => chosen.has(each.key, each.arrival))
  @entries.retain(each => not chosen.has(each.key, each.arrival))
  @used = @entries.sum(each => each.size())
  @history.trails.retain(trail => not chosen.has(trail.tip, trail.arrival))
  removed
}

// The direction of the last run that it remembers, if there is one.
pub fn Leaf.latest_run(self) -> Direction? {
  (try @history.trails.last_where(trail => trail.as_run() is not none)).direction
}

// Removes the entries from `at` on, and returns them as a leaf, with their trails.
pub fn Leaf.split_off(edit self, at: Size) -> Leaf {
  require at < @entries.size
  claim @entries == (old @entries)[..at] and result.entries == (old @entries)[at..]
  claim @used + result.used == old @used

  history = @history.split_off(@entries[at].key)
  entries = @entries.split_off(at)
  used = entries.sum(each => each.size())
  @used -= used
  Leaf { entries, used, history }
}

pub fn Leaf.comes_before(self, other: Leaf) -> Bool {
  @entries.is_empty() or other.entries.is_empty() or @last_key() < other.first_key()
}

pub fn Leaf.append(edit self, take upper: Leaf, keep: Keep) {
  require @comes_before(upper)
  claim @entries == old @entries + old upper.entries
  claim @used == old @used + old upper.used

  Leaf { entries, used, history } = take upper
  @entries.append(entries)
  @used += used
  @history.merge(history, keep)
}

pub fn Leaf.first_key(self) -> Key {
  require @entries.size > 0

  @entries[0].key
}

pub fn Leaf.last_key(self) -> Key {
  require @entries.size > 0

  @entries[@entries.size - 1].key
}

// The trail whose tip is the leaf's last entry and that ascends, or its first and that descends.
pub fn Leaf.trail_leaving(self, direction: Direction) -> Trail? {
  edge = if direction == :ascending { @entries.last()?.key } else { @entries.first()?.key }
  trail = try @history.trail_at(edge)
  if trail.direction == direction { trail } else { none }
}

pub fn fence_between(left: Leaf, right: Leaf) -> Key {
  (last, first) = (left.last_key(), right.first_key())
  right_grows_down = right.trail_leaving(:descending) is not none
  both_may_grow = if last.conversation == first.conversation {
    right_grows_down and left.trail_leaving(:ascending) is not none
  } else {
    // A step into another conversation leaves the earlier trail as it was. So one of these may have
    // only been taken for the other's next step, and its direction says nothing.
    left.history.trail_at(last) is not none and right.history.trail_at(first) is not none
  }

  if both_may_grow { return key.halfway(last, first) }
  key.fence_between(last, first, right_grows_down)
}

const stored_directions: List<Direction?> = [none, :ascending, :descending]

pub spec fn stored(written: Leaf) -> [u8] {
  claim result.size == head_size + written.used by { size_of_entries(written.entries) }

  stored_head(written) + written.entries.flat_map(entry.stored)
}

spec fn stored_head(written: Leaf) -> [u8] {
  claim result.size == head_size

  count = written.history.trails.size
  stored_trails(written, count) + repeated_byte(0, (pattern.max_trails - count) * trail_size)
}

// The start of a leaf, as far as its first `count` trails.
spec fn stored_trails(written: Leaf, count: Int) -> [u8] {
  require 0 <= count <= written.history.trails.size
  claim result.size == 2 + count * trail_size

  if count == 0 {
    return [u8.wrap(written.entries.size), u8(written.history.trails.size)]
  }

  stored_trails(written, count - 1)
    + stored_trail(written.entries, written.history.trails[count - 1])
}

spec fn stored_trail(entries: [Entry], trail: Trail) -> [u8] {
  claim result.size == trail_size

  position = entries.find_where(each => each.key == trail.tip) else 0
  direction: u8 = match trail.direction {
    none => 0
    some(:ascending) => 1
    some(:descending) => 2
  }

  [u8.wrap(position), direction, u8(trail.length)]
}

pub fn Leaf.encode_to(self, edit out: List<u8>) {
  require @fits()
  claim out == old out + stored(self)

  out.push(u8(@entries.size))
  out.push(u8(@history.trails.size))
  for index, trail in @history.trails {
    invariant out == old out + stored_trails(self, index)

    out.push(u8(@position_of(trail.tip)))
    out.push(u8(stored_directions.find(trail.direction) else panic("every direction is listed")))
    out.push(u8(trail.length))
  }

  out.grow_by((pattern.max_trails - @history.trails.size) * trail_size, 0)
  for position, each in @entries {
    invariant out == old out + stored_head(self) + @entries[..position].flat_map(entry.stored)

    each.encode_to(edit out)
  }
}

pub fn decode(bytes: [u8]) -> Leaf? {
  claim never panics
  claim every written: Leaf {
    if written.fits() and bytes.starts_with(stored(written)) { result == written }
  }

  prove every written: Leaf {
    if is_stored(bytes, written) { has_trails(bytes, written, written.history.trails.size) }
  } by {
    has_each_trail(bytes, written, written.history.trails.size)
  }

  prove every written: Leaf {
    if is_stored(bytes, written) { bytes[0] == written.entries.size }
  }

  if bytes.size < head_size or bytes[1] > pattern.max_trails { return none }
  var entries = List<Entry>(), used: Size = 0
  entries.reserve(bytes[0])
  for position in 0..Int(bytes[0]) {
    invariant used == bytes_of(entries)
    invariant every written: Leaf {
      if is_stored(bytes, written) { entries == written.entries[..position] }
    }

    prove every written: Leaf {
      if is_stored(bytes, written) {
        bytes[head_size + used..].starts_with(entry.stored(written.entries[position]))
      }
    } by {
      has_entry(bytes, written, position)
    }

    next = try entry.decode(bytes[head_size + used..])
    if entries.last() is some(last) and last.key >= next.key { return none }
    if used + next.size() > capacity { return none }
    used += next.size()
    entries.push(next)
  }

  var history = History {}
  for index in 0..Int(bytes[1]) {
    invariant every written: Leaf {
      if is_stored(bytes, written) { history.trails == written.history.trails[..index] }
    }

    at = 2 + index * trail_size
    prove every written: Leaf {
      if is_stored(bytes, written) {
        appears_at(bytes, stored_trail(written.entries, written.history.trails[index]), at)
      }
    }

    prove every written: Leaf {
      if is_stored(bytes, written) { bytes[at + 1] < 3 }
    }

    prove stored_directions.size == 3
    tip = try entries.get(bytes[at])
    history.trails.push(Trail {
      tip: tip.key,
      arrival: tip.arrival,
      direction: try stored_directions.get(bytes[at + 1]),
      length: try TrailLength.of(bytes[at + 2]),
    })
  }

  Leaf { entries, used, history }
}
