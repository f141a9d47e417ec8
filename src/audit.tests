import io
import system { FakeDisk }
import ./leaf
import ./page { Damaged }
import ./samples { at, entry_of }

with Fs, Disk, FileInfo, FileControl = FakeDisk.new()

// An archive with every kind of page.
fn build() {
  pager.change("db", edits: (edit pages) => {
    for time in 0..12 {
      _ = tree.insert(edit pages, at(1, 2 * time), List.filled(900, u8('x')))
    }

    _ = tree.insert(edit pages, at(2, 0), List.filled(5000, u8('y')))
  })
}

fn check_file() {
  var pages = pager.open_to_read("db")
  check(edit pages)
}

test "a changed byte is found in any page" {
  build()
  check_file()
  var contents = io.read("db/pages")
  expect contents.size == 7 * page.size
  number = each(0..7)
  contents[number * page.size + each(0, 4, 30, 4095)] ^= 1
  io.save("db/pages", contents)
  expect check_file() fails Damaged { page: number, problem: "its checksum is wrong" }
}

// A disk may say that it has written a page, and keep the old one.
test "a leaf whose latest write was lost is found" {
  build()
  old_contents = io.read("db/pages")
  pager.change("db", edits: (edit pages) => { _ = tree.insert(edit pages, at(1, 1), "new") })
  file = io.open_to_write("db/pages")
  file.write_at(page.size, old_contents[page.size..2 * page.size])
  expect check_file() fails Damaged {
    page: 0,
    problem: "it counts 14 messages, but the leaves hold 13",
  }
}

test "a leaf that's outside the tree is found" {
  build()
  pager.change("db", edits: (edit pages) => { _ = pages.add(:leaf(leaf.empty())) })
  expect check_file() fails Damaged { page: 7, problem: "no branch leads to it" }
}

test "a message that's there in place of another is found" {
  build()
  pager.change("db", edits: (edit pages) => {
    _ = pages.edit_leaf(1).insert(entry_of(1, 30, arrival: 0))
    pages.header.message_count += 1
  })

  expect check_file() fails Damaged { page: 0, .. }
}
