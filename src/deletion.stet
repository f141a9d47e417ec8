// Takes messages out of the tree, erases their texts, and joins the leaves that this leaves small.
import ./index { Spot }
import ./key { Key }
import ./leaf { Leaf }
import ./pager { Pager }
import ./selection { Selection }
import ./texts

// Returns the number of messages that it deleted.
pub fn delete(edit pages: Pager, chosen: Selection) -> Int {
  // It removes no message that wasn't chosen.
  claim before Leaf.remove(_, removing) { removing == chosen }

  // It passes over no other, in the leaf that's responsible for it.
  claim if succeeds {
    every wanted: Key {
      if chosen.covers(wanted) { was_cleared(wanted, chosen) }
    }
  }

  // It makes no room, and takes no page.
  claim pages.header.tally == old pages.header.tally
  claim pages.header.page_count == old pages.header.page_count

  var count = 0, next = chosen.first_from(key.lowest)
  while next is some(from) {
    invariant every wanted: Key {
      if chosen.covers(wanted) and (next is not some(first) or wanted < first) {
        was_cleared(wanted, chosen)
      }
    }

    pages.trim()
    spot = index.locate(edit pages, from)
    has_any = index.read_checked_leaf(edit pages, spot, held => {
      held.entries.any(each => chosen.has(each.key, each.arrival))
    })

    if has_any {
      count += delete_in(edit pages, spot, chosen)
      close_up(edit pages, from)
    }

    // A join may have brought that key into this leaf, which then has another turn.
    next = chosen.first_from(spot.high else break)
  }

  // A killed import may have left texts with these keys, though it stored none.
  if count == 0 { pages.sync_tidying() }
  count
}

// The key's leaf has been read, and either had no message under it that came in time, or has had
// its turn.
spec fn was_cleared(wanted: Key, chosen: Selection) -> Bool {
  any index.check_leaf(spot, held) returned _ {
    spot.covers(wanted)
      and (held.get(wanted) is not some(found)
        or found.arrival >= chosen.arrived_before
        or delete_in(_, spot, _) returned _)
  }
}

fn delete_in(edit pages: Pager, spot: Spot, chosen: Selection) -> Size {
  // It erases the text of each message that it removes, and of no other.
  claim if succeeds {
    any Leaf.remove(_, _) returned removed {
      result == removed.size and every gone in removed { texts.erase(_, gone.body) returned _ }
    }
  }

  claim before texts.erase(_, body) {
    any Leaf.remove(_, _) returned removed {
      any gone in removed { gone.body == body }
    }
  }

  removed = pages.edit_leaf(spot.page).remove(chosen)
  pages.header.count_deleted(removed.size)
  for at, gone in removed {
    invariant every done in removed[..at] { texts.erase(_, done.body) returned _ }

    texts.erase(edit pages, gone.body)
  }

  removed.size
}

// Joins a key's leaf with its neighbors, until it would fit in one page with neither.
fn close_up(edit pages: Pager, inside: Key) {
  claim before join(_, left, right) { last fit_together(_, left, right) returned true }

  loop {
    own = index.locate(edit pages, inside)
    if index.left_of(edit pages, own) is some(left) and fit_together(edit pages, left, own) {
      join(edit pages, left, own)
    } else if index.right_of(edit pages, own) is some(right)
        and fit_together(edit pages, own, right) {
      join(edit pages, own, right)
    } else {
      return
    }
  }
}

fn fit_together(edit pages: Pager, left: Spot, right: Spot) -> Bool {
  left_used = index.read_checked_leaf(edit pages, left, held => held.used)
  left_used + index.read_checked_leaf(edit pages, right, held => held.used) <= leaf.capacity
}

fn join(edit pages: Pager, left: Spot, right: Spot) {
  upper = replace(edit pages.edit_leaf(right.page), leaf.empty())
  pages.edit_leaf(left.page).append(upper, keep: :longest_trails)
  index.remove_leaf(edit pages, right)
}
