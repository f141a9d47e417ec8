// The keys of the archive, which sort by conversation and then by time.
import ./page { stored_number }

pub data Key { conversation: Int, time: Int }

pub Key is Ordered

pub const lowest = Key { conversation: Int.min_value(), time: Int.min_value() }
pub const highest = Key { conversation: Int.max_value(), time: Int.max_value() }

// The bytes that a key takes in a page.
pub const stored_size = 16

pub fn start_of(conversation: Int) -> Key { Key { conversation, time: Int.min_value() } }

pub fn Key.next(self) -> Key {
  require self < highest
  claim self < result
  claim every other: Key { not (self < other and other < result) }

  if @time == Int.max_value() { return start_of(@conversation + 1) }
  Key { conversation: @conversation, time: @time + 1 }
}

pub fn Key.previous(self) -> Key {
  require lowest < self
  claim result < self
  claim every other: Key { not (result < other and other < self) }

  if @time == Int.min_value() {
    return Key { conversation: @conversation - 1, time: Int.max_value() }
  }

  Key { conversation: @conversation, time: @time - 1 }
}

// How far apart two keys are. Any two in one conversation are closer than two that aren't.
pub fn distance(low: Key, high: Key) -> (i128, i128) {
  (i128(high.conversation) - i128(low.conversation), i128(high.time) - i128(low.time))
}

// A fence is the lowest key that a page is responsible for. Any key in the gap between two pages
// would do, but the choice decides which of them gets the inserts that land in that gap later. It
// goes to the left page, unless the right one grows downward. Each conversation keeps its own side
// either way, since one may grow forward while the next one's history arrives backward.
pub fn fence_between(left_last: Key, right_first: Key, right_grows_down: Bool) -> Key {
  require left_last < right_first
  claim left_last < result and result <= right_first
  claim if left_last.conversation != right_first.conversation {
    left_last.conversation < result.conversation and result <= start_of(right_first.conversation)
  }

  if left_last.conversation == right_first.conversation {
    return if right_grows_down { left_last.next() } else { right_first }
  }

  start_of(if right_grows_down { left_last.conversation + 1 } else { right_first.conversation })
}

// A fence that shares the gap between two keys evenly, for when both sides grow into it.
pub fn halfway(left_last: Key, right_first: Key) -> Key {
  require left_last < right_first
  claim left_last < result and result <= right_first
  claim if left_last.conversation != right_first.conversation {
    left_last.conversation < result.conversation and result <= start_of(right_first.conversation)
  }

  if left_last.conversation != right_first.conversation {
    return start_of(middle(left_last.conversation, right_first.conversation))
  }

  Key { conversation: left_last.conversation, time: middle(left_last.time, right_first.time) }
}

// It rounds up.
fn middle(low: Int, high: Int) -> Int { Int((i128(low) + i128(high) + 1) >> 1) }

pub spec fn stored(written: Key) -> [u8] {
  claim result.size == stored_size

  stored_number(written.conversation) + stored_number(written.time)
}

pub fn Key.encode_to(self, edit out: List<u8>) {
  claim out == old out + stored(self)

  out.put_le_i64(@conversation)
  out.put_le_i64(@time)
}

pub fn decode_at(bytes: [u8], at: Size) -> Key? {
  claim every written: Key {
    if appears_at(bytes, stored(written), at) { result == written }
  }

  Key { conversation: try bytes.le_i64(at), time: try bytes.le_i64(at + 8) }
}
