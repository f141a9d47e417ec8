import ./samples { at }

// Child n starts at the time 10 * n.
fn with_fences(count: Size) -> Branch {
  var made = above(0, at(1, 10), 1)
  for child in reverse 2..count + 1 { made.insert(at(1, 10 * child), child) }
  made
}

test "a key on a fence belongs to the child after it" {
  held = with_fences(3)
  expect [9, 10, 29, 30, 99].map(time => held.children[held.slot_for(at(1, time))])
    == [0, 1, 2, 3, 3]
}

test "a full branch fits in a page, and reads back" {
  full = with_fences(max_fences)
  var out = List<u8>()
  full.encode_to(edit out)
  expect out.size < page.payload_size and decode(out) == full
  expect decode(out[..out.size - 1]) is none
}

test "a split passes the middle fence up" {
  var lower = with_fences(5)
  (fence, upper) = lower.split()
  expect fence == at(1, 30) and lower.children == [0, 1, 2] and upper.children == [3, 4, 5]
}
