// The messages that a scan or a delete is about.
import ./key { Key }

// It covers the keys that have both one of these conversations and one of these times, ends
// included. Over several conversations, they aren't all next to each other.
pub data Selection {
  first_conversation: Int = Int.min_value(),
  last_conversation: Int = Int.max_value(),
  from: Int = Int.min_value(),
  to: Int = Int.max_value(),
  arrived_before: Int = Int.max_value(),  // It leaves out the messages with this number or above.
}

pub const everything = Selection {}

// What's left out doesn't narrow it.
pub fn matching(conversation: Int?, from: Int?, to: Int?) -> Selection {
  claim every wanted: Key {
    result.covers(wanted)
      == ((conversation is none or conversation == wanted.conversation)
        and (from is not some(earliest) or earliest <= wanted.time)
        and (to is not some(latest) or wanted.time <= latest))
  }

  claim result.arrived_before == Int.max_value()

  Selection {
    first_conversation: conversation else Int.min_value(),
    last_conversation: conversation else Int.max_value(),
    from: from else Int.min_value(),
    to: to else Int.max_value(),
  }
}

pub fn only(wanted: Key) -> Selection {
  claim every other: Key { result.covers(other) == (other == wanted) }
  claim result.arrived_before == Int.max_value()

  matching(wanted.conversation, wanted.time, wanted.time)
}

// Narrows it to the messages that had arrived when the header had this arrival count.
pub fn Selection.as_of(self, arrival_count: Int) -> Selection {
  claim every wanted: Key { result.covers(wanted) == @covers(wanted) }
  claim result.arrived_before == min(@arrived_before, arrival_count)

  Selection { ..self, arrived_before: min(@arrived_before, arrival_count) }
}

// Whether it has the message with this key and arrival number. Claims spell this out for
// themselves, so that they check it too.
pub fn Selection.has(self, stored: Key, arrival: Size) -> Bool {
  @covers(stored) and arrival < @arrived_before
}

pub fn Selection.covers(self, wanted: Key) -> Bool {
  @first_conversation <= wanted.conversation <= @last_conversation and @from <= wanted.time <= @to
}

// Its lowest key that's `start` or above. This lets a walk jump over the leaves that have none.
pub fn Selection.first_from(self, start: Key) -> Key? {
  claim if result is some(first) { start <= first and @covers(first) }
  claim every wanted: Key {
    if start <= wanted and @covers(wanted) { result is some(first) and first <= wanted }
  }

  first = if start.conversation < @first_conversation {
    Key { conversation: @first_conversation, time: @from }
  } else if start.time <= @to {
    Key { conversation: start.conversation, time: max(start.time, @from) }
  } else {
    Key { conversation: try start.conversation.checked_add(1), time: @from }
  }

  if @covers(first) { first } else { none }
}
