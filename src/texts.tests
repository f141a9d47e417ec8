import system { FakeDisk }
import ./page { Damaged }

with Fs, Disk, FileInfo, FileControl = FakeDisk.new()

fn text_of(size: Size) -> List<u8> { List.filled_by(size, i => u8((i + size) % 251)) }

test "texts read back, each stored by a change of its own" {
  full = text_page.capacity
  sizes = [0, 990, full, 991, full - 991, 2 * full + 1, 1000, 100_000]
  var bodies = List<Body>()
  for size in sizes {
    pager.change("db", 2, (edit pages) => bodies.push(store(edit pages, text_of(size))))
  }

  var pages = pager.open_to_read("db")
  for i, size in sizes {
    expect (bodies[i] is :short(_)) == (size <= 990)
    expect load(edit pages, bodies[i]) == text_of(size)
  }

  // They're packed end to end, after the header and the root.
  expect pages.header.page_count == 2 + sizes[2..].sum().ceil_div(full)
}

test "a text that runs off its pages is damage" {
  pager.change("db", edits: (edit pages) => {
    :long(long) = store(edit pages, text_of(5000)) else panic("it's long")
    expect load(edit pages, :long(LongText { ..long, size: 5001 })) fails Damaged { page: 3, .. }
    expect load(edit pages, :long(LongText { ..long, offset: 5000 })) fails Damaged { page: 2, .. }
    pages.edit_text(2).next = 2
    expect load(edit pages, :long(long)) fails Damaged { page: 2, .. }
  })
}
