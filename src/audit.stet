// Reads a whole archive, to find damage that a scan of some of it wouldn't meet.
import ./entry { LongText }
import ./index
import ./page { PageNumber, damaged }
import ./pager { Pager }
import ./texts
import ./tree

// What a walk along the leaves has come to.
type Found {
  in_use: Set<PageNumber> = Set(),
  unclaimed: Map<PageNumber, Int> = Map(),  // each text page's bytes that no message has so far
  arrivals: List<Size> = [],
}

// Fails with the first damage that it finds.
pub fn check(edit pages: Pager) {
  var found = Found {}
  tree.each_leaf(edit pages, visit: (edit open, spot, held) => {
    found.in_use.add(spot.page)
    found.in_use.extend(index.branches_above(edit open, spot.low))
    for message in held.entries {
      found.arrivals.push(message.arrival)
      if message.body is :long(long) { found.add_text(edit open, long) }
    }
  })

  check_free_pages(edit pages, found.in_use)
  check_arrivals(pages, take found.arrivals)
  check_text_pages(pages, found.unclaimed)
}

fn Found.add_text(edit self, edit pages: Pager, long: LongText) {
  texts.each_piece(edit pages, long, (edit open, piece) => {
    @in_use.add(piece.page)
    used = open.read_text(piece.page, held => held.used())
    @unclaimed.get_or_insert(piece.page, used) -= piece.size
  })
}

fn check_free_pages(edit pages: Pager, in_use: Set<PageNumber>) {
  claim if succeeds {
    every number in 1..old pages.header.page_count {
      in_use.has(number) != (Pager.next_free(_, number) returned _)
    }
  }

  var free = Set<PageNumber>(), next = pages.header.first_free_page
  while next is some(number) {
    if in_use.has(number) { fail damaged(number, "it's both free and in use") }
    if free.has(number) { fail damaged(number, "it's free twice over") }
    free.add(number)
    pages.trim()
    next = pages.next_free(number)
  }

  for number in 1..pages.header.page_count {
    if not in_use.has(number) and not free.has(number) {
      fail damaged(number, "it's neither free nor in use")
    }
  }

  if free.size != pages.header.free_count {
    fail damaged(0, "it counts {pages.header.free_count} free pages, but lists {free.size}")
  }
}

// A page with bytes left over may be an outdated one, with a deleted text in it.
fn check_text_pages(pages: Pager, unclaimed: Map<PageNumber, Int>) {
  for number, size in unclaimed {
    if size != 0 {
      fail damaged(number, "its texts aren't those that the leaves have in it")
    }
  }

  if pages.header.last_text_page is some(last) and not unclaimed.has(last) {
    fail damaged(0, "its last text page has no texts")
  }
}

fn check_arrivals(pages: Pager, take arrivals: List<Size>) {
  expected = pages.header.message_count
  if arrivals.size != expected {
    fail damaged(0, "it counts {expected} messages, but the leaves hold {arrivals.size}")
  }

  arrivals.sort()
  for position, arrival in arrivals {
    if arrival >= pages.header.arrival_count() or arrivals.get(position - 1) == arrival {
      fail damaged(0, "the leaves have one message too many with the number {arrival}")
    }
  }
}
