// Reads a whole archive, to find damage that a scan of some of it wouldn't meet.
import ./page { PageNumber, damaged }
import ./pager { Pager }
import ./texts
import ./tree

// Fails with the first damage that it finds.
pub fn check(edit pages: Pager) {
  var reached = Set<PageNumber>(), arrivals = List<Size>()
  tree.each_leaf(edit pages, visit: (edit open, spot, held) => {
    reached.add(spot.page)
    for found in held.entries {
      arrivals.push(found.arrival)
      _ = texts.load(edit open, found.body)
    }
  })

  for number in 1..pages.header.page_count {
    pages.trim()
    if pages.is_leaf(number) and not reached.has(number) {
      fail damaged(number, "no branch leads to it")
    }
  }

  expected = pages.header.message_count
  if arrivals.size != expected {
    fail damaged(0, "it counts {expected} messages, but the leaves hold {arrivals.size}")
  }

  arrivals.sort()
  for position, arrival in arrivals {
    if arrival != position {
      fail damaged(0, "the leaves lack its message number {position}")
    }
  }
}
