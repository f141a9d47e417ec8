import ./samples { entry_of, leaf_of, times_in }

// Forty entries of 100 bytes fill a leaf, with 65 bytes to spare, so this one is overfull.
fn plan_for_41(left: Neighbor, right: Neighbor) -> Shift? {
  plan(leaf_of(List.filled_by(41, i => i)), left, right)
}

fn still(room: Room) -> Neighbor { Neighbor { room, has_run: false } }

test plan_for_41 {
  no_neighbor, no_neighbor => none
  still(99), still(99)     => none
  still(100), no_neighbor  => Shift { from: 1, to: 41 }
  no_neighbor, still(100)  => Shift { from: 0, to: 40 }
  still(2065), still(65)   => Shift { from: 10, to: 41 }
  still(1065), still(1065) => Shift { from: 4, to: 38 }
}

test "a neighbor with a run takes no more than it has to" {
  expect plan_for_41(no_neighbor, Neighbor { room: 3000, has_run: true })
    == Shift { from: 0, to: 40 }
}

test "two neighbors help together where neither could alone" {
  var own = leaf_of(List.filled_by(40, i => 2 * i))
  _ = own.insert(entry_of(41, 250))
  expect plan(own, still(150), no_neighbor) is none and plan(own, no_neighbor, still(150)) is none
  expect plan(own, still(150), still(150)) == Shift { from: 1, to: 40 }
}

test "a run is still followed after its tip has moved to the neighbor" {
  var own = leaf_of(List.filled_by(20, i => i)), right = leaf_of([500, 900, 700])
  move_right(edit own, edit right, 18)
  expect times_in(right) == [18, 19, 500, 700, 900]
  expect right.insert(entry_of(20, 100, arrival: 30)).trail.as_run() == :ascending

  move_left(edit own, edit right, 3)
  expect times_in(right) == [500, 700, 900]
  expect own.insert(entry_of(21, 100, arrival: 31)).trail.as_run() == :ascending
}

fn plan_run_in_41(at: Size, direction: Direction, left: Room, right: Room) -> Shift? {
  plan_for_run(leaf_of(List.filled_by(41, i => i)), at, direction, still(left), still(right))
}

test plan_run_in_41 {
  37, :ascending, 0, 300     => Shift { from: 0, to: 38 }
  37, :ascending, 4000, 299  => none
  40, :ascending, 4000, 4000 => none
  3, :descending, 300, 0     => Shift { from: 3, to: 41 }
  3, :descending, 299, 4000  => none
  0, :descending, 4000, 4000 => none
}
