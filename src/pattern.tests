import ./samples { at }

// Inserts the keys into one large leaf, and says which run each was seen to be part of.
fn runs_seen(inserts: [Key]) -> List<Direction?> {
  var history = History {}, stored = List<Key>(), seen = List<Direction?>()
  for arrival, new in inserts {
    position = stored.count(other => other < new)
    trail = history.record(new, arrival, stored.get(position - 1), stored.get(position))
    stored.insert(position, new)
    seen.push(trail.as_run())
    expect history.trails.size <= max_trails
  }

  seen
}

test "the eighth insert in a row makes a run" {
  (step, direction) = each((1, Direction.ascending), (-1, Direction.descending))
  seen = runs_seen(List.filled_by(20, i => at(1, i * step)))
  expect seen[..7].all(run => run is none) and seen[7..].all(run => run == direction)
}

test "scattered inserts make no run" {
  expect runs_seen(List.filled_by(100, i => at(1, i * 37 % 101))).all(run => run is none)
}

test "a run outlasts strays between its inserts" {
  stray_or_next =
    List.filled_by(60, i => if i % 2 == 0 { at(0, i * i * 37 % 1009) } else { at(1, 10 + i) })
  seen = runs_seen(List.filled_by(10, i => at(1, i)) + stray_or_next)
  for i in 11..70 by 2 { expect seen[i] == :ascending }
}

test "eight conversations can grow in one leaf at once" {
  seen = runs_seen(List.filled_by(160, i => at(i % 8, i)))
  expect seen[80..].all(run => run == :ascending)
}

test "runs that grow toward each other are told apart" {
  other = each(1, 2)
  seen = runs_seen(List.filled_by(60, i => if i % 2 == 0 { at(1, i) } else { at(other, 999 - i) }))
  for i in 20..60 {
    expect seen[i] == if i % 2 == 0 { :ascending } else { :descending }
  }
}

test "a run goes on from one conversation into the next" {
  expect runs_seen(List.filled_by(30, i => at(i / 2, i)))[7..].all(run => run == :ascending)
}

fn lone(time: Size) -> Trail {
  Trail { tip: at(1, time), arrival: time, direction: none, length: 1 }
}

test "trails go with their tips, and a merge keeps the latest" {
  var history = History { trails: [1, 3, 5, 7, 9, 11].map(time => lone(time)) }
  history.merge(History { trails: [0, 2, 4, 6].map(time => lone(time)) }, keep: :latest_trails)
  upper = history.split_off(at(1, 6))
  expect history.trails.map(trail => trail.tip.time) == [2, 3, 4, 5]
  expect upper.trails.map(trail => trail.tip.time) == [6, 7, 9, 11]
}
