// Lets a run grow past its leaf's fence, into the gap before the next leaf. Otherwise it would go
// on in that leaf, and leave its own partly empty. That happens when two runs grow toward each
// other.
import ./index { Spot }
import ./key { Key }
import ./leaf { Leaf }
import ./pager { Pager }
import ./pattern { Direction }

// A new key may belong to a run of the neighbor's, which came over the fence in this direction.
// `nearest` is the first key that such a run would meet in this leaf.
pub data Crossing { direction: Direction, nearest: Key }

// Only a key that's nearer to a fence than to any entry is worth a look at the neighbor.
pub fn suspected(spot: Spot, held: Leaf, new: Key) -> Crossing? {
  (first, last) = ((try held.entries.first()).key, held.last_key())
  if new < first and key.distance(spot.low, new) < key.distance(new, first) {
    Crossing { direction: :ascending, nearest: first }
  } else if new > last
      and spot.high is some(high)
      and key.distance(new, high) < key.distance(last, new) {
    Crossing { direction: :descending, nearest: last }
  } else {
    none
  }
}

// If the key goes on with the neighbor's run, this moves the fence past it.
pub fn follow(edit pages: Pager, spot: Spot, new: Key, suspect: Crossing) {
  Crossing { direction, nearest } = suspect
  beside = match direction {
    :ascending => index.left_of(edit pages, spot)
    :descending => index.right_of(edit pages, spot)
  }

  neighbor = beside else return
  trail =
    index.read_checked_leaf(edit pages, neighbor, held => held.trail_leaving(direction)) else return
  if trail.length + 1 < pattern.run_length { return }

  match direction {
    :ascending => if key.distance(trail.tip, new) <= key.distance(new, nearest) {
      index.move_fence(edit pages, spot.low, key.halfway(new, nearest))
    }
    :descending => if key.distance(new, trail.tip) < key.distance(nearest, new) {
      index.move_fence(edit pages, neighbor.low, key.halfway(nearest, new))
    }
  }
}
