import random
import ./samples { at }

fn leaves_for(times: [Int]) -> Int {
  leaf_count(times.map(time => Insert { key: at(1, time), size: 100 }))
}

// Forty of these fill a leaf, and 41 are split into 20 and 21.
test "with plain halving, a run leaves each leaf half full" {
  expect [0, 40, 41, 60, 61, 2021].map(n => leaves_for(List.filled_by(n, i => i)))
    == [1, 1, 2, 2, 3, 101]
  expect leaves_for(List.filled_by(20 + 21 * 100, i => -i)) == 101
}

test "with plain halving, random inserts leave the leaves about 69% full, as is well known" {
  var rng = random.new(1)
  count = leaves_for(List.filled_by(40_000, _ => rng.below(1 << 60)))
  expect 67 <= 100_000 / count <= 71
}
