import system { FakeDisk }
import ./archive
import ./page { Damaged }
import ./samples { at }

with Fs, Disk, FileInfo, FileControl = FakeDisk.new()

test "a lone leaf covers every key, and has no neighbors" {
  archive.change("db", edits: (edit pages) => {
    spot = locate(edit pages, each(key.lowest, at(1, 1), key.highest))
    expect spot == Spot { page: 1, low: key.lowest, high: none }
    expect left_of(edit pages, spot) is none and right_of(edit pages, spot) is none
  })
}

// Enough for three levels of branches. The index never opens a leaf, so these needn't exist.
const leaf_count = 30_011

test "leaves stay in a row as branches split and fences move" {
  stride = each(1, leaf_count - 1, 7_919)  // These add them ascending, descending and scattered.
  archive.change("db", edits: (edit pages) => {
    for step in 1..leaf_count {
      n = step * stride % leaf_count
      add_leaf(edit pages, at(1, 10 * n), 1 + n)
    }

    expect pages.header.height == 3
    for n in 1..leaf_count { move_fence(edit pages, at(1, 10 * n), at(1, 10 * n + 5)) }

    var spot = locate(edit pages, key.lowest)
    for n in 1..leaf_count {
      next = right_of(edit pages, spot) else panic("the row ended early")
      expect next.page == 1 + n and next.low == at(1, 10 * n + 5)
      expect left_of(edit pages, next) == spot
      spot = next
    }

    expect spot.high is none
  })
}

test "leaves stay in a row as some are removed, and the branches go with them" {
  stride = each(1, leaf_count - 1, 7_919)
  archive.change("db", edits: (edit pages) => {
    var page_of: List<PageNumber> = [1], is_kept = List.filled(leaf_count, true)
    for n in 1..leaf_count {
      page_of.push(pages.add(:leaf(leaf.empty())))
      add_leaf(edit pages, at(1, n), page_of[n])
    }

    for step in 1..leaf_count {
      n = step * stride % leaf_count
      remove_leaf(edit pages, locate(edit pages, at(1, n)))
      is_kept[n] = false
      if step % 5000 > 0 and step < leaf_count - 4 { continue }

      // A few leaves need only one branch.
      expect step < leaf_count - 4 or pages.header.height <= 1

      // Each key is now in the nearest leaf on the left that's kept.
      var owner = 0
      for time in 0..leaf_count {
        if is_kept[time] { owner = time }
        expect locate(edit pages, at(1, time)).page == page_of[owner]
      }
    }

    expect pages.header.height == 0 and pages.header.free_count == pages.header.page_count - 2
  })
}

test "a branch whose fences aren't inside its parent's is damage" {
  spot = Spot { page: 7, low: at(1, 10), high: at(1, 20) }
  expect step_down(spot, branch.above(1, at(1, each(11, 19)), 2), at(1, 15)) succeeds
  expect step_down(spot, branch.above(1, at(1, each(9, 10, 20, 21)), 2), at(1, 15)) fails Damaged {
    page: 7,
    ..,
  }
}
