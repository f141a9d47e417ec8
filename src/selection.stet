// The messages that a scan or a delete is about.
import ./key { Key }

// The keys that have both one of these conversations and one of these times, ends included. Over
// several conversations, they aren't all next to each other.
pub data Selection {
  first_conversation: Int = Int.min_value(),
  last_conversation: Int = Int.max_value(),
  from: Int = Int.min_value(),
  to: Int = Int.max_value(),
}

pub const everything = Selection {}

// What's left out doesn't narrow it.
pub fn matching(conversation: Int?, from: Int?, to: Int?) -> Selection {
  claim every wanted: Key {
    result.has(wanted)
      == ((conversation is none or conversation == wanted.conversation)
        and (from is not some(earliest) or earliest <= wanted.time)
        and (to is not some(latest) or wanted.time <= latest))
  }

  Selection {
    first_conversation: conversation else Int.min_value(),
    last_conversation: conversation else Int.max_value(),
    from: from else Int.min_value(),
    to: to else Int.max_value(),
  }
}

pub fn only(wanted: Key) -> Selection {
  claim every other: Key { result.has(other) == (other == wanted) }

  matching(wanted.conversation, wanted.time, wanted.time)
}

pub fn Selection.has(self, wanted: Key) -> Bool {
  @first_conversation <= wanted.conversation <= @last_conversation and @from <= wanted.time <= @to
}

// Its lowest key that's `start` or above. This lets a walk jump over the leaves that have none.
pub fn Selection.first_from(self, start: Key) -> Key? {
  claim if result is some(first) { start <= first and @has(first) }
  claim every wanted: Key {
    if start <= wanted and @has(wanted) { result is some(first) and first <= wanted }
  }

  first = if start.conversation < @first_conversation {
    Key { conversation: @first_conversation, time: @from }
  } else if start.time <= @to {
    Key { conversation: start.conversation, time: max(start.time, @from) }
  } else {
    Key { conversation: try start.conversation.checked_add(1), time: @from }
  }

  if @has(first) { first } else { none }
}
