// Values that several modules' tests use.
import ./entry { Entry, EntrySize }
import ./key { Key }
import ./leaf { Leaf }

pub fn at(conversation: Int, time: Int) -> Key { Key { conversation, time } }

// An entry of conversation 1 that takes `size` bytes of a leaf.
pub fn entry_of(time: Int, size: EntrySize, arrival: Size = 0) -> Entry {
  text_size = size - (entry.max_size - entry.max_short_text)
  Entry { key: at(1, time), arrival, body: :short(List.filled(text_size, u8('x'))) }
}

// A leaf that got entries of one size at these times, in this order.
pub fn leaf_of(times: [Int], size: EntrySize = 100) -> Leaf {
  var made = leaf.empty()
  for arrival, time in times { _ = made.insert(entry_of(time, size, arrival)) }
  made
}

pub fn times_in(held: Leaf) -> List<Int> { held.entries.map(each => each.key.time) }
