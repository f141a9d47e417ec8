// A leaf page: entries in key order, and the history of its latest inserts.
import ./entry { Entry }
import ./key { Key }
import ./page
import ./pattern { Direction, History, Trail, TrailLength }

// The payload starts with the number of entries, the number of trails, and room for each trail's
// position, direction and length. The entries follow.
const trail_size = 3
const head_size = 2 + pattern.max_trails * trail_size

// The bytes that a leaf has for entries. One byte of the payload says what kind of page it is.
pub const capacity = page.payload_size - 1 - head_size

// An insert may take `used` above the capacity, until the tree has made room.
pub type Leaf {
  pub readonly entries: List<Entry> = [],
  pub readonly used: Size = 0,
  history: History = History {},
}
  claim is_ascending(@entries)
  claim @used == bytes_of(@entries)

pub spec fn is_ascending(entries: [Entry]) -> Bool {
  every i in 1..entries.size { entries[i - 1].key < entries[i].key }
}

pub spec fn bytes_of(entries: [Entry]) -> Int { entries.sum(each => each.size()) }

pub fn empty() -> Leaf { Leaf {} }

pub fn Leaf.fits(self) -> Bool { @used <= capacity }

// The position of the first entry whose key is `wanted` or above.
pub fn Leaf.position_of(self, wanted: Key) -> Size {
  claim result <= @entries.size
  claim every position, each in @entries { (each.key < wanted) == (position < result) }

  @entries.partition_point(each => each.key < wanted)
}

pub fn Leaf.get(self, wanted: Key) -> read Entry? {
  at = @position_of(wanted)
  if at < @entries.size and @entries[at].key == wanted { @entries[at] } else { none }
}

// Where an entry went, and the trail that it's now the tip of.
pub data Insertion { at: Size, trail: Trail }

pub fn Leaf.insert(edit self, take new: Entry) -> Insertion {
  require @get(new.key) is none
  claim result.at <= old @entries.size
  claim @entries == (old @entries)[..result.at] + [old new] + (old @entries)[result.at..]

  at = @position_of(new.key)
  trail = @history.record(new.key, new.arrival, @entries.get(at - 1)?.key, @entries.get(at)?.key)
  @used += new.size()
  @entries.insert(at, new)
  Insertion { at, trail }
}

// The direction of the last run that it remembers, if there is one.
pub fn Leaf.latest_run(self) -> Direction? {
  (try @history.trails.last_where(trail => trail.as_run() is not none)).direction
}

// Removes the entries from `at` on, and returns them as a leaf, with their trails.
pub fn Leaf.split_off(edit self, at: Size) -> Leaf {
  require at < @entries.size
  claim @entries == (old @entries)[..at] and result.entries == (old @entries)[at..]
  claim @used + result.used == old @used

  history = @history.split_off(@entries[at].key)
  entries = @entries.split_off(at)
  used = entries.sum(each => each.size())
  @used -= used
  Leaf { entries, used, history }
}

pub fn Leaf.comes_before(self, other: Leaf) -> Bool {
  @entries.is_empty() or other.entries.is_empty() or @last_key() < other.first_key()
}

pub fn Leaf.append(edit self, take upper: Leaf) {
  require @comes_before(upper)
  claim @entries == old @entries + old upper.entries
  claim @used == old @used + old upper.used

  Leaf { entries, used, history } = take upper
  @entries.append(entries)
  @used += used
  @history.merge(history)
}

pub fn Leaf.first_key(self) -> Key {
  require @entries.size > 0

  @entries[0].key
}

pub fn Leaf.last_key(self) -> Key {
  require @entries.size > 0

  @entries[@entries.size - 1].key
}

pub fn fence_between(left: Leaf, right: Leaf) -> Key {
  first = right.first_key()
  key.fence_between(left.last_key(), first, right.history.trail_at(first)?.direction == :descending)
}

const stored_directions: List<Direction?> = [none, :ascending, :descending]

pub fn Leaf.encode_to(self, edit out: List<u8>) {
  require @fits()

  out.push(u8(@entries.size))
  out.push(u8(@history.trails.size))
  for trail in @history.trails {
    out.push(u8(@position_of(trail.tip)))
    out.push(u8(stored_directions.find(trail.direction) else panic("every direction is listed")))
    out.push(u8(trail.length))
  }

  out.grow_by((pattern.max_trails - @history.trails.size) * trail_size, 0)
  for each in @entries { each.encode_to(edit out) }
}

pub fn decode(bytes: [u8]) -> Leaf? {
  claim never panics

  if bytes.size < head_size or bytes[1] > pattern.max_trails { return none }
  var entries = List<Entry>(), used: Size = 0
  entries.reserve(bytes[0])
  for _ in 0..bytes[0] {
    next = try entry.decode(bytes[head_size + used..])
    if entries.last() is some(last) and last.key >= next.key { return none }
    if used + next.size() > capacity { return none }
    used += next.size()
    entries.push(next)
  }

  var history = History {}
  for index in 0..Int(bytes[1]) {
    at = 2 + index * trail_size
    tip = try entries.get(bytes[at])
    history.trails.push(Trail {
      tip: tip.key,
      arrival: tip.arrival,
      direction: try stored_directions.get(bytes[at + 1]),
      length: try TrailLength.of(bytes[at + 2]),
    })
  }

  Leaf { entries, used, history }
}
