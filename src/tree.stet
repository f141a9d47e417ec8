// Stores messages in the tree's leaves, and reads them back.
import ./crossing
import ./entry { Entry }
import ./index { Spot }
import ./key { Key }
import ./leaf { Leaf }
import ./overflow
import ./pager { Pager }
import ./selection { Selection }
import ./texts

pub type Outcome = stored | repeat

// Another text is already stored under this key.
pub data Conflict { key: Key }

pub fn insert(edit pages: Pager, new: Key, text: [u8]) -> Outcome {
  // A message is only added if its key's leaf has none under that key.
  claim before Leaf.insert(_, added) {
    added.key == new and any index.check_leaf(spot, held) returned _ {
      index.locate(wanted: new) returned spot and held.get(new) is none
    }
  }

  claim if succeeds { (result == :stored) == (Leaf.insert called) }

  // A scan tells by its arrival number whether it came later, and by the header that any did.
  claim before Leaf.insert(_, added) { added.arrival == old pages.header.arrival_count() }
  claim if succeeds and result == :stored {
    pages.header.message_count == old pages.header.message_count + 1
      and pages.header.arrival_count() == old pages.header.arrival_count() + 1
  }

  // Only the very same text is skipped.
  claim if succeeds and result == :repeat {
    any texts.load(_, _) returned had { had == text }
  }

  pages.trim()
  var spot = index.locate(edit pages, new)
  (stored, suspect) = index.read_checked_leaf(edit pages, spot, held => {
    (held.get(new)?.body, crossing.suspected(spot, held, new))
  })

  if stored is some(existing) {
    if texts.load(edit pages, existing) != text { fail Conflict { key: new } }
    return :repeat
  }

  if suspect is some(found) {
    crossing.follow(edit pages, spot, new, found)
    spot = index.locate(edit pages, new)
  }

  added = Entry {
    key: new,
    arrival: pages.header.arrival_count(),
    body: texts.store(edit pages, text),
  }

  pages.header.message_count += 1

  edit own = pages.edit_leaf(spot.page)

  // allow(slow-guard): the check that the key is new is a binary search.
  insertion = own.insert(added)
  if not own.fits() { overflow.make_room(edit pages, spot, insertion) }
  :stored
}

// One step of a walk along the leaves: the leaf that's responsible for `wanted`.
fn leaf_for(edit pages: Pager, wanted: Key) -> (Spot, Leaf) {
  claim if succeeds {
    result.0.covers(wanted) and every found in result.1.entries { result.0.covers(found.key) }
  }

  pages.trim()
  spot = index.locate(edit pages, wanted)
  (spot, index.read_checked_leaf(edit pages, spot, held => held))
}

// Calls `visit` with each leaf, in order.
pub fn each_leaf<E>(edit pages: Pager, visit: fn(edit Pager, Spot, Leaf) fails E) {
  var from = key.lowest
  loop {
    (spot, held) = leaf_for(edit pages, from)
    visit(edit pages, spot, held)
    from = spot.high else return
  }
}

// Calls `visit` with each chosen message, in order. `visit` may let writers in. They never change a
// message, so to give what's left of the archive as it stood at the start, it's enough to go on by
// key, and to pass over the messages that arrived since. Returns the selection that it went by.
pub fn scan<E>(
  edit pages: Pager,
  asked: Selection,
  visit: fn(edit Pager, Key, [u8]) fails E,
) -> Selection {
  claim if succeeds { result == asked.as_of(old pages.header.arrival_count()) }

  // Whatever the pages hold, no key is visited twice, out of order or without being chosen.
  claim before deliver(_, found, _) {
    asked.covers(found.key) and every deliver(_, earlier, _) returned _ { earlier.key < found.key }
  }

  // It makes no message up.
  claim before deliver(_, found, _) { last leaf_for returned (_, held) and held.entries.has(found) }

  // It gives none that arrived after it began, or later than was asked for.
  claim before deliver(_, found, _) {
    found.arrival < old pages.header.arrival_count() and found.arrival < asked.arrived_before
  }

  // It passes over no other in the leaf that's responsible for it.
  claim if succeeds {
    every wanted: Key {
      if asked.covers(wanted) { was_covered(wanted, result) }
    }
  }

  chosen = asked.as_of(pages.header.arrival_count())
  var from = chosen.first_from(key.lowest) else return chosen
  loop {
    invariant every deliver(_, earlier, _) returned _ { earlier.key < from }
    invariant every wanted: Key {
      if chosen.covers(wanted) and wanted < from { was_covered(wanted, chosen) }
    }

    (spot, held) = leaf_for(edit pages, from)
    (start, deleted_count) = (held.position_of(from), pages.header.deleted_count)
    var end = spot.high
    for position in start..held.entries.size {
      invariant every deliver(_, earlier, _) returned _ {
        earlier.key < from or (position > start and earlier.key <= held.entries[position - 1].key)
      }

      invariant every done in held.entries[start..position] {
        if chosen.covers(done.key) and done.arrival < chosen.arrived_before {
          was_visited(done.key)
        }
      }

      // After a delete, this copy of the leaf may lead to text pages that have been used again.
      found = held.entries[position]
      if pages.header.deleted_count != deleted_count {
        end = found.key
        break
      }

      if chosen.has(found.key, found.arrival) { deliver(edit pages, found, visit) }
    }

    from = chosen.first_from(end else return chosen) else return chosen
  }
}

spec fn was_visited(wanted: Key) -> Bool {
  any deliver(_, found, _) returned _ { found.key == wanted }
}

// The key's leaf has been read, and its message has been visited if it has one there that came in
// time.
spec fn was_covered(wanted: Key, chosen: Selection) -> Bool {
  any leaf_for(_, _) returned (spot, held) {
    spot.covers(wanted)
      and (was_visited(wanted) or every found in held.entries {
        found.key != wanted or found.arrival >= chosen.arrived_before
      })
  }
}

// A scan only calls `visit` through this, since a claim can't name a parameter's calls.
fn deliver<E>(edit pages: Pager, found: Entry, visit: fn(edit Pager, Key, [u8]) fails E) {
  match found.body {
    :short(text) => visit(edit pages, found.key, text)
    :long(_) => {
      text = texts.load(edit pages, found.body)
      visit(edit pages, found.key, text)
    }
  }
}
