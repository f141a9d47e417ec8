import ./samples { at }

test "keys sort by conversation, and then by time" {
  expect [at(2, -5), at(1, 9), at(-1, 20), at(1, -9)].sorted()
    == [at(-1, 20), at(1, -9), at(1, 9), at(2, -5)]
}

test fence_between {
  at(1, 10), at(1, 20), false => at(1, 20)
  at(1, 10), at(1, 20), true  => at(1, 11)
  at(1, 10), at(5, 20), false => start_of(5)
  at(1, 10), at(5, 20), true  => start_of(2)
}

test halfway {
  at(1, 10), at(1, 20)                           => at(1, 15)
  at(1, -2), at(1, -1)                           => at(1, -1)
  at(1, Int.min_value()), at(1, Int.max_value()) => at(1, 0)
  at(1, 10), at(5, 20)                           => start_of(3)
  at(1, 10), at(2, 20)                           => start_of(2)
}

test "stepping crosses from one conversation to the next" {
  expect at(3, Int.max_value()).next() == start_of(4)
  expect start_of(4).previous() == at(3, Int.max_value())
}

test "a key reads back" (key: Key) {
  var out = List<u8>()
  key.encode_to(edit out)
  expect out.size == stored_size and decode_at(out, 0) == key
}
