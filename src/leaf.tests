import ./samples { at, entry_of, leaf_of, times_in }

fn reread(stored: Leaf) -> Leaf? {
  var out = List<u8>()
  stored.encode_to(edit out)
  expect out.size == head_size + stored.used
  decode(out)
}

test "entries are kept in key order" {
  held = leaf_of([5, -1, 9, 3])
  expect times_in(held) == [-1, 3, 5, 9] and held.used == 400
  expect held.get(at(1, 3))?.arrival == 3 and held.get(at(1, 4)) is none
}

test "a leaf reads back with its history" (times: List<i8>) {
  held = leaf_of(Set.of(times.first_items(40)).keys().map(time => Int(time)))
  expect reread(held) == held
}

test "a leaf of the smallest entries reads back" {
  held = leaf_of(List.filled_by(capacity / 26, i => i), size: 26)
  expect reread(held) == held
}

test "a run is noticed even if the leaf is stored between inserts" {
  var held = leaf_of([5000, 100, 3000, 400, 1000, 200, 4000, 300])

  // The insert at 1000 is still remembered, so it's the first of the eight.
  for step in 1..=7 {
    expect held.latest_run() is none
    insertion = held.insert(entry_of(1000 - step, 100, 20 + step))
    expect insertion.at == 4
    expect insertion.trail.as_run() == if step == 7 { :descending } else { none }
    held = reread(held) else panic("it reads back")
  }
}

test "splitting and appending lose nothing" {
  whole = leaf_of([5, 1, 9, 3, 4])
  var lower = copy whole
  upper = lower.split_off(each(0..5))
  expect lower.used + upper.used == 500
  lower.append(upper, keep: :latest_trails)
  expect lower == whole
}

test "a run goes on after a removal, unless that takes its latest entry" {
  var held = leaf_of(List.filled_by(10, i => i))
  expect held.remove(Selection { from: 1, to: 8 }.as_of(10)).size == 8
  expect times_in(held) == [0, 9] and held.used == 200 and held.latest_run() == :ascending
  expect held.remove(Selection { from: 9 }.as_of(10)).map(each => each.arrival) == [9]
  expect held.latest_run() is none and reread(held) == held
}

test "a removal leaves the entries that came too late, and their run" {
  var held = leaf_of(List.filled_by(10, i => -i))
  expect held.remove(selection.everything.as_of(9)).size == 9
  expect times_in(held) == [-9] and held.latest_run() == :descending and reread(held) == held
}

test "a run outlasts the later strays of a leaf that's joined to its own" {
  var held = leaf_of(List.filled_by(10, i => i)), strays = empty()
  for i, time in [50, 10, 30, 70, 20, 60, 40, 80, 15, 75] {
    _ = strays.insert(entry_of(100 + time, 100, arrival: 10 + i))
  }

  expect strays.history.trails.size == pattern.max_trails
  held.append(strays, keep: :longest_trails)
  expect held.insert(entry_of(10, 100, arrival: 20)).trail.as_run() == :ascending
}

test "the gap between two leaves goes to the right one if it grows down" {
  expect fence_between(leaf_of([1, 2]), leaf_of([50, 60])) == at(1, 50)
  expect fence_between(leaf_of([2, 1]), leaf_of([60, 50])) == at(1, 3)
}

test "two leaves that grow toward each other share the gap" {
  expect fence_between(leaf_of([1, 2]), leaf_of([60, 50])) == at(1, 26)
}

test "entries that are out of order are refused" {
  var out = List<u8>()
  leaf_of([1, 2]).encode_to(edit out)
  out[head_size + 8] = 2  // This is the low byte of the first entry's time.
  expect decode(out) is none
}
