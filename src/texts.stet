// A message's text, which is kept in its leaf if it's short, and otherwise among the text pages.
import ./entry { Body, LongText }
import ./page { PageNumber, damaged }
import ./pager { Pager }
import ./text_page { TextPage }

pub fn store(edit pages: Pager, text: [u8]) -> Body {
  if text.size <= entry.max_short_text { return :short(copy text) }

  var tail = page_with_room(edit pages)
  offset = pages.read_text(tail, held => held.bytes.size)
  start = LongText { page: tail, offset, size: text.size }
  var stored = pages.edit_text(tail).fill(text)
  while stored < text.size {
    next = pages.add(:text(TextPage {}))
    pages.edit_text(tail).next = next
    stored += pages.edit_text(next).fill(text[stored..])
    tail = next
    pages.trim()
  }

  pages.header.last_text_page = tail
  :long(start)
}

fn page_with_room(edit pages: Pager) -> PageNumber {
  if pages.header.last_text_page is some(last)
      and pages.read_text(last, held => held.bytes.size < text_page.capacity) {
    return last
  }

  pages.add(:text(TextPage {}))
}

pub fn load(edit pages: Pager, take body: Body) -> List<u8> {
  match take body {
    :short(text) => text
    :long(long) => load_long(edit pages, long)
  }
}

fn load_long(edit pages: Pager, long: LongText) -> List<u8> {
  claim if succeeds { result.size == long.size }

  var text = List<u8>()
  each_piece(edit pages, long, (edit open, piece) => {
    open.read_text(piece.page, held => text.extend(held.bytes[piece.offset..][..piece.size]))
  })

  text
}

// Overwrites a long text, and frees the pages that no other needs. A short one goes with its entry.
pub fn erase(edit pages: Pager, body: Body) {
  :long(long) = body else return
  each_piece(edit pages, long, (edit open, piece) => {
    edit held = open.edit_text(piece.page)
    held.erase(piece.offset, piece.size)
    if not piece.is_last { held.next = none }
    if held.is_needed() { return }

    open.free(piece.page)
    if open.header.last_text_page == piece.page { open.header.last_text_page = none }
  })
}

// The part of a long text that's in one page.
pub data Piece { page: PageNumber, offset: Size, size: Size, is_last: Bool }

// Calls `visit` with each piece, in order. It may change or free that piece's page.
pub fn each_piece<E>(edit pages: Pager, long: LongText, visit: fn(edit Pager, Piece) fails E) {
  var number = long.page, offset = long.offset, left = long.size, passed = Set<PageNumber>()
  loop {
    (size, following) = pages.read_text(number, held => {
      if offset > held.bytes.size { fail damaged(number, "a text starts past its end") }
      here = min(held.bytes.size - offset, left)
      if here > held.used() { fail damaged(number, "a text in it has been erased") }
      (here, held.next)
    })

    left -= size
    visit(edit pages, Piece { page: number, offset, size, is_last: left == 0 })
    if left == 0 { return }

    // Pages are used again in any order, so a damaged chain could go in circles.
    passed.add(number)
    next = following else fail damaged(number, "a text is cut short")
    if passed.has(next) { fail damaged(number, "its next page comes before it") }
    (number, offset) = (next, 0)
    pages.trim()
  }
}
