import ./samples { at }

// Child n starts at the time 10 * n.
fn with_fences(count: Size) -> Branch {
  var made = above(0, at(1, 10), 1)
  for child in reverse 2..count + 1 { made.insert(at(1, 10 * child), child) }
  made
}

test "a key on a fence belongs to the child after it" {
  held = with_fences(3)
  expect [9, 10, 29, 30, 99].map(time => held.children[held.slot_for(at(1, time))])
    == [0, 1, 2, 3, 3]
}

test "a full branch fits in a page, and reads back" {
  full = with_fences(max_fences)
  var out = List<u8>()
  full.encode_to(edit out)
  expect out.size < page.payload_size and decode(out) == full
  expect decode(out[..out.size - 1]) is none
}

test "a split passes the middle fence up" {
  var lower = with_fences(5)
  (fence, upper) = lower.split()
  expect fence == at(1, 30) and lower.children == [0, 1, 2] and upper.children == [3, 4, 5]
  lower.append(fence, upper)
  expect lower == with_fences(5)
}

test "a fence can move up to the ones beside it" {
  var held = with_fences(3)
  time = each(11, 29)
  held.move_fence(1, at(1, time))
  expect held.fences == [at(1, 10), at(1, time), at(1, 30)]
}

test "fences that are out of order are refused" {
  var out = List<u8>()
  with_fences(2).encode_to(edit out)
  out[head_size + 8] = each(20, 21)  // This is the low byte of the first fence's time.
  expect decode(out) is none
}
