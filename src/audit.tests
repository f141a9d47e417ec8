import io
import system { FakeDisk }
import ./archive
import ./branch
import ./free_page { FreePage }
import ./leaf
import ./page { Damaged }
import ./samples { at, entry_of }
import ./text_page { TextPage }

with Fs, Disk, FileInfo, FileControl = FakeDisk.new()

// An archive with every kind of page.
fn build() {
  archive.change("db", edits: (edit pages) => {
    for time in 0..12 {
      _ = tree.insert(edit pages, at(1, 2 * time), List.filled(900, u8('x')))
    }

    _ = tree.insert(edit pages, at(2, 0), List.filled(5000, u8('y')))
  })
}

fn check_file() {
  var pages = archive.open_to_read("db")
  check(edit pages)
}

test "a changed byte is found in any page" {
  build()
  check_file()
  var contents = io.read("db/pages")
  expect contents.size == 7 * page.size
  number = each(0..7)
  contents[number * page.size + each(0, 4, 30, 4095)] ^= 1
  io.save("db/pages", contents)
  expect check_file() fails Damaged { page: number, problem: "its checksum is wrong" }
}

// A disk may say that it has written a page, and keep the old one.
test "a leaf whose latest write was lost is found" {
  build()
  old_contents = io.read("db/pages")
  archive.change("db", edits: (edit pages) => { _ = tree.insert(edit pages, at(1, 1), "new") })
  file = io.open_to_write("db/pages")
  file.write_at(page.size, old_contents[page.size..2 * page.size])
  expect check_file() fails Damaged {
    page: 0,
    problem: "it counts 14 messages, but the leaves hold 13",
  }
}

test "a page of any kind that's neither free nor in use is found" {
  build()
  node = each(
    pager.Node.leaf(leaf.empty()),
    :branch(branch.above(1, at(1, 1), 2)),
    :text(TextPage {}),
    :free(FreePage { next: none }),
  )

  archive.change("db", edits: (edit pages) => { _ = pages.add(node) })
  expect check_file() fails Damaged { page: 7, problem: "it's neither free nor in use" }
}

test "a page that's both free and in use is found" {
  build()
  (number, is_erased) = (each(1..7), each(true, false))
  archive.change("db", edits: (edit pages) => {
    if is_erased {
      pages.free(number)
    } else {
      (pages.header.first_free_page, pages.header.free_count) = (number, 1)
    }
  })

  expect check_file() fails Damaged { page: number, .. }
}

// Adds pages 7 and 8, and frees them.
fn build_with_free_pages() {
  build()
  archive.change("db", edits: (edit pages) => {
    for number in [pages.add(:text(TextPage {})), pages.add(:text(TextPage {}))] {
      pages.free(number)
    }
  })

  check_file()
}

test "a list of free pages that goes in a circle, or isn't as long as it's said to be, is found" {
  build_with_free_pages()
  archive.change("db", edits: (edit pages) => pages.header.free_count = 3)
  expect check_file() fails Damaged { page: 0, problem: "it counts 3 free pages, but lists 2" }
  archive.change("db", edits: (edit pages) => pages.free(7))
  expect check_file() fails Damaged { page: 7, problem: "it's free twice over" }
}

test "a changed byte is found in a free page" {
  build_with_free_pages()
  io.open_to_write("db/pages").write_at(7 * page.size + 100, "?")
  expect check_file() fails Damaged { page: 7, problem: "its checksum is wrong" }
}

test "a text that no message has is found" {
  build()
  archive.change("db", edits: (edit pages) => {
    _ = texts.store(edit pages, List.filled(1000, u8('z')))
  })

  expect check_file() fails Damaged { page: 6, .. }
}

test "a message that's there in place of another is found" {
  build()
  archive.change("db", edits: (edit pages) => {
    _ = pages.edit_leaf(1).insert(entry_of(1, 30, arrival: 0))
    pages.header.message_count += 1
  })

  expect check_file() fails Damaged { page: 0, .. }
}
