import io
import random
import system { FakeDisk }
import ./archive
import ./page { Damaged, PageNumber }

with Fs, Disk, FileInfo, FileControl = FakeDisk.new()

fn text_of(size: Size) -> List<u8> { List.filled_by(size, i => u8((i + size) % 251)) }

test "texts read back, each stored by a change of its own" {
  full = text_page.capacity
  sizes = [0, 990, full, 991, full - 991, 2 * full + 1, 1000, 100_000]
  var bodies = List<Body>()
  for size in sizes {
    archive.change("db", 2, (edit pages) => bodies.push(store(edit pages, text_of(size))))
  }

  var pages = archive.open_to_read("db")
  for i, size in sizes {
    expect (bodies[i] is :short(_)) == (size <= 990)
    expect load(edit pages, bodies[i]) == text_of(size)
  }

  // They're packed end to end, after the header and the root.
  expect pages.header.page_count == 2 + sizes[2..].sum().ceil_div(full)
}

test "a text that runs off its pages is damage" {
  archive.change("db", edits: (edit pages) => {
    :long(long) = store(edit pages, text_of(5000)) else panic("it's long")
    expect load(edit pages, :long(LongText { ..long, size: 5001 })) fails Damaged { page: 3, .. }
    expect load(edit pages, :long(LongText { ..long, offset: 5000 })) fails Damaged { page: 2, .. }
    pages.edit_text(2).next = 2
    expect load(edit pages, :long(long)) fails Damaged { page: 2, .. }
  })
}

// Some of these end exactly where a page does.
const long_sizes: List<Size> = [991, 2000, 2081, 3090, 4081, 4082, 8162, 10_000]

test "erasing a text leaves none of it, and leaves the others as they were" (seed: u64) {
  var rng = random.new(seed), stored = Map<u8, (Body, Size)>()
  for mark in 200..240 {
    archive.change("db", rng.below(4), (edit pages) => {
      if stored.size > 0 and rng.below(5) < 2 {
        gone = stored.keys()[rng.below(stored.size)]
        erase(edit pages, (stored.swap_remove(gone) else panic("it's there")).0)
      } else {
        size = long_sizes[rng.below(long_sizes.size)]
        stored[u8(mark)] = (store(edit pages, List.filled(size, u8(mark))), size)
      }
    })
  }

  // This leaves out each page's checksum, kind and numbers.
  contents = io.read("db/pages")
  in_use = contents[page.size..].chunks(page.size).map(image => image[15..].count(byte => byte > 0))
  expect in_use.sum() == stored.values().sum(kept => kept.1)
  archive.change("db", edits: (edit pages) => {
    var needed = Set<PageNumber>()
    for mark, (body, size) in stored {
      expect load(edit pages, body) == List.filled(size, mark)
      :long(long) = body else panic("it's long")
      each_piece(edit pages, long, (edit _open, piece) => if piece.size > 0 {
        needed.add(piece.page)
      })
    }

    expect pages.header.free_count == pages.header.page_count - 2 - needed.size
  })
}

test "a text that has been erased is damage" {
  archive.change("db", edits: (edit pages) => {
    (first, _) = (store(edit pages, text_of(each(2000, 5000))), store(edit pages, text_of(1000)))
    erase(edit pages, first)
    expect load(edit pages, first) fails Damaged { page: 2, .. }
    expect erase(edit pages, first) fails Damaged { page: 2, .. }
  })
}
