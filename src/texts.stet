// A message's text, which is kept in its leaf if it's short, and otherwise among the text pages.
import ./entry { Body, LongText }
import ./page { damaged }
import ./pager { Pager }
import ./text_page { TextPage }

pub fn store(edit pages: Pager, text: [u8]) -> Body {
  if text.size <= entry.max_short_text { return :short(copy text) }

  var tail = pages.header.last_text_page else pages.add(:text(TextPage {}))
  offset = pages.read_text(tail, held => held.bytes.size)
  start = LongText { page: tail, offset, size: text.size }
  var stored = pages.edit_text(tail).fill(text)
  while stored < text.size {
    next = pages.add(:text(TextPage {}))
    pages.edit_text(tail).next = next
    stored += pages.edit_text(next).fill(text[stored..])
    tail = next
    pages.trim()
  }

  pages.header.last_text_page = tail
  :long(start)
}

pub fn load(edit pages: Pager, take body: Body) -> List<u8> {
  match take body {
    :short(text) => text
    :long(long) => load_long(edit pages, long)
  }
}

fn load_long(edit pages: Pager, long: LongText) -> List<u8> {
  claim if succeeds { result.size == long.size }

  var text = List<u8>(), number = long.page, offset = long.offset
  loop {
    following = pages.read_text(number, held => {
      if offset > held.bytes.size { fail damaged(number, "a text starts past its end") }
      text.extend(held.bytes[offset..].first_items(long.size - text.size))
      held.next
    })

    if text.size == long.size { return text }

    // The chain only leads forward, so a damaged one can't go in circles.
    next = following else fail damaged(number, "a text is cut short")
    if next <= number { fail damaged(number, "its next page comes before it") }
    (number, offset) = (next, 0)
    pages.trim()
  }
}
