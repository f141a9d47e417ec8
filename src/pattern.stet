// Tells runs from scattered inserts, by remembering where a leaf's latest inserts landed.
import ./key { Key }

// A leaf may hold the ends of several conversations, so it follows this many trails at once.
pub const max_trails = 8

// A trail this long is a run. Shorter ones come about by chance, or are bursts that soon stop.
pub const run_length = 8

pub type Direction = ascending | descending
pub type TrailLength = Int where 1 <= it <= run_length

// Inserts that each landed right next to the one before.
pub data Trail {
  tip: Key,               // the latest of them
  arrival: Size,          // when that one came, counted in messages
  direction: Direction?,  // none for a lone insert
  length: TrailLength,
}

// Returns the run's direction, if this is one.
pub fn Trail.as_run(self) -> Direction? {
  if @length == run_length { @direction } else { none }
}

// The trails of one leaf, oldest first.
pub data History { trails: List<Trail> = [] }

pub fn History.trail_at(self, tip: Key?) -> Trail? {
  @trails.first_where(trail => tip == trail.tip)
}

// Notes an insert between the keys `before` and `after`, and returns the trail that it's the tip
// of.
pub fn History.record(edit self, tip: Key, arrival: Size, before: Key?, after: Key?) -> Trail {
  claim @trails.size <= max_trails
  claim every kept in @trails {
    (kept.tip == tip and kept.arrival == arrival)
      or any had in old @trails { had.tip == kept.tip and had.arrival == kept.arrival }
  }

  var trail = Trail { tip, arrival, direction: none, length: 1 }, goes_on = false
  if followed(tip, @trail_at(before), @trail_at(after)) is some((earlier, direction)) {
    goes_on = earlier.direction == direction
    trail.direction = direction
    trail.length = if goes_on { min(earlier.length + 1, run_length) } else { 2 }

    // After a turn, or a step into another conversation, the earlier trail may still go on by
    // itself.
    if goes_on and earlier.tip.conversation == tip.conversation {
      @trails.retain(other => other.tip != earlier.tip)
    }
  }

  // In a leaf of large messages nearly every entry is a tip, and random inserts would build runs by
  // chance. So each insert that breaks the pattern counts against the other trails.
  if not goes_on {
    for edit other in @trails { other.length = max(other.length - 1, 1) }
  }

  @trails.push(trail)
  @forget_oldest()
  trail
}

// Picks the trail that an insert extends. Between two tips, it's the closer one.
fn followed(new: Key, before: Trail?, after: Trail?) -> (Trail, Direction)? {
  below = before else return (try after, :descending)
  above = after else return (below, :ascending)
  if key.distance(new, above.tip) < key.distance(below.tip, new) {
    (above, :descending)
  } else {
    (below, :ascending)
  }
}

// Removes and returns the trails whose tips are at `first` or above.
pub fn History.split_off(edit self, first: Key) -> History {
  claim @trails.size <= old @trails.size and result.trails.size <= old @trails.size
  claim every trail in @trails { trail.tip < first and (old @trails).has(trail) }
  claim every trail in result.trails { trail.tip >= first and (old @trails).has(trail) }

  upper = History { trails: @trails.filter(trail => trail.tip >= first) }
  @trails.retain(trail => trail.tip < first)
  upper
}

// Which trails to keep, when two leaves have more between them than one can follow.
pub type Keep =
  | latest_trails   // as an insert would, for when entries move to make room for one
  | longest_trails  // so that a run outlasts another leaf's strays, for when a delete joins them

pub fn History.merge(edit self, take other: History, keep: Keep) {
  claim @trails.size <= max_trails
  claim every trail in @trails { (old @trails).has(trail) or other.trails.has(trail) }

  @trails.append(other.trails)
  match keep {
    :latest_trails => {
      @trails.sort_by(trail => trail.arrival)
      @forget_oldest()
    }
    :longest_trails => {
      @trails.sort_by(trail => (-trail.length, -trail.arrival))
      @trails.truncate(max_trails)
      @trails.sort_by(trail => trail.arrival)
    }
  }
}

fn History.forget_oldest(edit self) {
  if @trails.size > max_trails { @trails.remove_range(0, @trails.size - max_trails) }
}
