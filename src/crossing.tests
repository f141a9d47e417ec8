import system { FakeDisk }
import ./archive
import ./samples { at, leaf_of }

with Fs, Disk, FileInfo, FileControl = FakeDisk.new()

// Builds two leaves with a fence between them, and returns the fence after `new` has had its turn.
fn fence_after(left: [Int], fence: Int, right: [Int], new: Key) -> Key {
  var moved = key.lowest
  archive.change("db", edits: (edit pages) => {
    pages.edit_leaf(1) = leaf_of(left)
    index.add_leaf(edit pages, at(1, fence), pages.add(:leaf(leaf_of(right))))
    spot = index.locate(edit pages, new)
    if pages.read_leaf(spot.page, held => suspected(spot, held, new)) is some(suspect) {
      follow(edit pages, spot, new, suspect)
    }

    moved = index.locate(edit pages, key.highest).low
  })

  moved
}

// Each has seven inserts, so one more makes it a run.
const rising: List<Int> = [4, 5, 6, 7, 8, 9, 10]
const falling: List<Int> = [106, 105, 104, 103, 102, 101, 100]

test "an ascending run takes the fence along, as long as it's the nearer one" {
  (time, fence) = each((11, 56), (55, 78), (56, 20))
  expect fence_after(rising, min(time, 20), falling, at(1, time)) == at(1, fence)
}

test "a descending run takes the fence along, as long as it's the nearer one" {
  (time, fence) = each((99, 55), (56, 33), (55, 90))
  expect fence_after(rising, max(time + 1, 90), falling, at(1, time)) == at(1, fence)
}

test "a trail that's too short for a run leaves the fence where it is" {
  expect fence_after(rising[1..], 11, falling, at(1, 11)) == at(1, 11)
}
