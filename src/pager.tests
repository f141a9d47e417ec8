import system { FakeDisk }
import ./samples { entry_of, leaf_of, times_in }

with Fs, Disk, FileInfo, FileControl = FakeDisk.new()

type Stop {}

// Adds pages 2 to 11, and goes back to page 1 after each.
fn add_leaves(edit pager: Pager) {
  for time in 2..12 {
    _ = pager.add(:leaf(leaf_of([time])))
    _ = pager.edit_leaf(1).insert(entry_of(time, 50))
    pager.trim()
    expect pager.cache.size() <= pager.cache_pages
  }
}

test "changes are kept, whatever the size of the cache" {
  change("db", each(0, 3, 100), add_leaves)
  var pager = open_to_read("db")
  expect pager.read_leaf(1, times_in) == List.filled_by(10, i => i + 2)
  for number in 2..12 { expect pager.read_leaf(number, times_in) == [number] }
}

test "an edit is saved even if the header stays as it was" {
  change("db", each(0, 100), (edit pager) => {
    _ = pager.edit_leaf(1).insert(entry_of(7, 50))
    pager.trim()
  })

  var pager = open_to_read("db")
  expect pager.read_leaf(1, times_in) == [7]
}

test "a change that only reads writes nothing" {
  change("db", edits: (edit _pager) => {})
  writes = Disk.write_at.calls.size
  change("db", edits: (edit pager) => { _ = pager.read_leaf(1, times_in) })
  expect Disk.write_at.calls.size == writes
}

test "a change that fails leaves the file as it was" {
  change("db", edits: (edit _pager) => {})
  before = io.read("db/pages")
  expect change("db", 0, (edit pager) => {
    add_leaves(edit pager)
    fail Stop {}
  }) fails Stop {}

  expect io.read("db/pages") == before and io.list_names("db") == ["pages"]
}

test "a pointer to the wrong kind of page, or to none, is damage" {
  change("db", edits: (edit _pager) => {})
  var pager = open_to_read("db")
  expect pager.read_branch(1, _ => {}) fails Damaged { page: 1, .. }
  expect pager.read_text(1, _ => {}) fails Damaged { page: 1, .. }
  expect pager.read_leaf(0, times_in) fails Damaged { page: 0, .. }
  expect pager.read_leaf(2, times_in) fails Damaged { page: 2, .. }
}
