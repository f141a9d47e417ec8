// Values that several modules' tests use.
import ./entry { Entry, EntrySize }
import ./key { Key }
import ./leaf { Leaf }

// A leaf has 4,065 bytes for entries, each takes 26 beside its text, and four with the widest text
// fill it. These are written out, and not taken from the code, so that the tests check its figures.
pub const room = 4065
pub const overhead = 26
pub const widest_text = 990

pub type Message = (Key, List<u8>)

pub fn at(conversation: Int, time: Int) -> Key { Key { conversation, time } }

// Messages so wide that four of them fill a leaf. Neighbors have different texts.
pub fn wide(conversation: Int, times: [Int]) -> List<Message> {
  times.map(time => (at(conversation, time), List.filled(widest_text, u8.wrap(time))))
}

// An entry of conversation 1 that takes `size` bytes of a leaf.
pub fn entry_of(time: Int, size: EntrySize, arrival: Size = 0) -> Entry {
  text_size = size - overhead
  Entry { key: at(1, time), arrival, body: :short(List.filled(text_size, u8('x'))) }
}

// A leaf that got entries of one size at these times, in this order.
pub fn leaf_of(times: [Int], size: EntrySize = 100) -> Leaf {
  var made = leaf.empty()
  for arrival, time in times { _ = made.insert(entry_of(time, size, arrival)) }
  made
}

pub fn times_in(held: Leaf) -> List<Int> { held.entries.map(each => each.key.time) }
