import codec
import system { FakeDisk }
import ./archive { change, open_to_read }
import ./entry { Entry, LongText }
import ./samples { at, entry_of, leaf_of, times_in }

with Fs, Disk, FileInfo, FileControl = FakeDisk.new()

type Stop {}

// Adds pages 2 to 11, and goes back to page 1 after each.
fn add_leaves(edit pager: Pager) {
  for time in 2..12 {
    _ = pager.add(:leaf(leaf_of([time])))
    _ = pager.edit_leaf(1).insert(entry_of(time, 50))
    pager.trim()
    expect pager.cache.size() <= pager.cache_pages
  }
}

test "changes are kept, whatever the size of the cache" {
  change("db", each(0, 3, 100), add_leaves)
  var pager = open_to_read("db")
  expect pager.read_leaf(1, times_in) == List.filled_by(10, i => i + 2)
  for number in 2..12 { expect pager.read_leaf(number, times_in) == [number] }
}

test "an edit is saved even if the header stays as it was" {
  change("db", each(0, 100), (edit pager) => {
    _ = pager.edit_leaf(1).insert(entry_of(7, 50))
    pager.trim()
  })

  var pager = open_to_read("db")
  expect pager.read_leaf(1, times_in) == [7]
}

test "a change that only reads writes nothing" {
  change("db", edits: (edit _pager) => {})
  writes = Disk.write_at.calls.size
  change("db", edits: (edit pager) => { _ = pager.read_leaf(1, times_in) })
  expect Disk.write_at.calls.size == writes
}

test "a change that fails leaves the file as it was" {
  change("db", edits: (edit _pager) => {})
  before = io.read("db/pages")
  expect change("db", 0, (edit pager) => {
    add_leaves(edit pager)
    fail Stop {}
  }) fails Stop {}

  expect io.read("db/pages") == before and io.list_names("db") == ["pages"]
}

test "freed pages are used again before the file grows" {
  cache_pages = each(0, 100)
  change("db", cache_pages, add_leaves)
  change("db", cache_pages, (edit pager) => for number in [3, 9, 4] { pager.free(number) })
  for expected in [4, 9, 3, 12] {
    change("db", cache_pages, (edit pager) => {
      expect pager.add(:leaf(leaf_of([-1]))) == expected
    })

    expect io.read("db/pages").size == max(expected + 1, 12) * page.size
  }

  var pager = open_to_read("db")
  expect pager.header.free_count == 0 and pager.read_leaf(9, times_in) == [-1]
}

test "a freed page keeps nothing of what it held" {
  change("db", edits: add_leaves)
  change("db", edits: (edit pager) => for number in [3, 9] { pager.free(number) })
  expect io.read("db/pages")[9 * page.size..10 * page.size]
    == page.seal(9, from_hex(["46 0300000000000000"]))
}

test "a page that's in use isn't written over, even if the header says that it's free" {
  change("db", edits: (edit pager) => {
    (pager.header.first_free_page, pager.header.free_count) = (1, 1)
    expect pager.add(:leaf(leaf.empty())) fails Damaged { page: 1, problem: "it isn't free" }
  })
}

test "a pointer to the wrong kind of page, or to none, is damage" {
  change("db", edits: (edit _pager) => {})
  var pager = open_to_read("db")
  expect pager.read_branch(1, _ => {}) fails Damaged { page: 1, .. }
  expect pager.read_text(1, _ => {}) fails Damaged { page: 1, .. }
  expect pager.read_leaf(0, times_in) fails Damaged { page: 0, .. }
  expect pager.read_leaf(2, times_in) fails Damaged { page: 2, .. }
}

fn from_hex(parts: [Str]) -> List<u8> {
  codec.from_hex(parts.join("").replace(" ", "")) else panic("it's hex")
}

// The proofs would still pass if a writer and its reader both changed, but no existing archive
// could be read then. So these layouts are written out by hand.
test "a leaf keeps its layout" {
  var held = leaf.empty()
  _ = held.insert(Entry { key: at(1, 3), arrival: 5, body: :short(copy "hi".bytes) })
  _ = held.insert(Entry {
    key: at(1, -2),
    arrival: 6,
    body: :long(LongText { page: 7, offset: 8, size: 1000 }),
  })

  _ = held.insert(Entry { key: at(1, 4), arrival: 9, body: :short([]) })
  expect Node.leaf(held).encode() == from_hex([
    "4c 03 03  01 00 01  00 02 01  02 01 02  000000 000000 000000 000000 000000",
    "0100000000000000 feffffffffffffff 0600000000000000 ffff",
    "0700000000000000 0800000000000000 e803000000000000",
    "0100000000000000 0300000000000000 0500000000000000 0200 6869",
    "0100000000000000 0400000000000000 0900000000000000 0000",
  ])
}

test "a branch and a text page keep their layouts" {
  expect Node.branch(branch.above(5, at(1, 2), 6)).encode()
    == from_hex(["42 01 0500000000000000  0100000000000000 0200000000000000 0600000000000000"])
  expect Node.text(TextPage { bytes: copy "hi".bytes, next: 9 }).encode()
    == from_hex(["54 0900000000000000 0200 6869"])
  expect Node.text(TextPage { bytes: [0, 'i'], next: 9, erased: 1 }).encode()
    == from_hex(["54 090000000000 0100 0200 0069"])
}

test "a page with a sound checksum is still damage if its counts don't fit" {
  payload = from_hex([
    each(
      "58",                                    // no such kind
      "4c 00 09",                              // nine trails
      "4c 00 01 000001",                       // a trail with no tip
      "4c 01 00 {"00".repeat(24 + 24)} df03",  // a short text of 991 bytes
      "42 ff",                                 // 255 fences
      "54 0000000000000000 f20f",              // 4,082 bytes of text
      "54 000000000000 0300 0200",             // more erased than it has
    ),
  ])

  change("db", edits: (edit _pager) => {})
  io.open_to_write("db/pages").write_at(page.size, page.seal(1, payload))
  var pager = open_to_read("db")
  expect pager.read_leaf(1, times_in) fails Damaged { page: 1, problem: "its contents are invalid" }
}

test "a header of another version is refused, and its archive is left alone" {
  change("db", edits: (edit _pager) => {})
  io.open_to_write("db/pages")
    .write_at(0, page.seal(0, Header {}.encode().replace("splits 1", "splits 2")))
  before = io.read("db/pages")
  expect open_to_read("db") fails Damaged { page: 0, problem: "it isn't this program's header" }
  expect change("db", 0, add_leaves) fails Damaged { page: 0, .. }
  expect io.read("db/pages") == before
}
