// The branches of the tree, seen as a row of leaves with a fence between each two. So two leaves
// are neighbors whether or not they have the same parent.
import io
import ./branch
import ./key { Key }
import ./leaf { Leaf }
import ./page { Damaged, PageNumber, damaged }
import ./pager { Pager }

// A leaf's page, and the keys that it's responsible for: from `low` up to, but not including,
// `high`.
pub data Spot { page: PageNumber, low: Key, high: Key? }

pub fn Spot.covers(self, wanted: Key) -> Bool {
  @low <= wanted and (@high is not some(high) or wanted < high)
}

pub fn locate(edit pages: Pager, wanted: Key) -> Spot {
  claim if succeeds { result.covers(wanted) }

  var spot = Spot { page: pages.header.root, low: key.lowest, high: none }
  for _ in 0..pages.header.height {
    parent = pages.branch(spot.page)
    slot = parent.slot_for(wanted)
    if slot > 0 { spot.low = parent.fences[slot - 1] }
    if slot < parent.fences.size { spot.high = parent.fences[slot] }
    spot.page = parent.children[slot]
  }

  spot
}

// The leaf at a spot, to read. Since it's checked against its fences, a walk along the leaves can't
// meet a key twice or out of order.
pub fn leaf_at(edit pages: Pager, spot: Spot) -> edit Leaf fails io.Error | Damaged {
  edit held = pages.leaf(spot.page)
  if held.entries.size > 0
      and not (spot.covers(held.first_key()) and spot.covers(held.last_key())) {
    fail damaged(spot.page, "it has keys that belong elsewhere")
  }

  held
}

pub fn left_of(edit pages: Pager, spot: Spot) -> Spot? {
  if spot.low == key.lowest { none } else { locate(edit pages, spot.low.previous()) }
}

pub fn right_of(edit pages: Pager, spot: Spot) -> Spot? { locate(edit pages, try spot.high) }

// Moves the fence between two leaves. It has to stay between the fences on either side of it.
pub fn move_fence(edit pages: Pager, from: Key, to: Key) {
  var number = pages.header.root
  for _ in 0..pages.header.height {
    parent = pages.branch(number)
    slot = parent.slot_for(from)
    if parent.fences.get(slot - 1) == from {
      pages.edit_branch(number).move_fence(slot - 1, to)
      return
    }

    number = parent.children[slot]
  }

  panic("a fence that `locate` gave is on the path to its key")
}

// Hands a new leaf the keys from `fence` on, of those that the leaf there had.
pub fn add_leaf(edit pages: Pager, fence: Key, new_leaf: PageNumber) {
  var rising_fence = fence, rising_page = new_leaf
  for number in reverse branches_above(edit pages, fence) {
    edit parent = pages.edit_branch(number)
    parent.insert(rising_fence, rising_page)
    if parent.fits() { return }

    (middle, upper) = parent.split()
    (rising_fence, rising_page) = (middle, pages.add(:branch(upper)))
  }

  pages.header.root = pages.add(:branch(branch.above(pages.header.root, rising_fence, rising_page)))
  pages.header.height += 1
}

// The pages from the root down to the parent of the key's leaf.
fn branches_above(edit pages: Pager, wanted: Key) -> List<PageNumber> {
  var path = List<PageNumber>(), number = pages.header.root
  for _ in 0..pages.header.height {
    path.push(number)
    parent = pages.branch(number)
    number = parent.children[parent.slot_for(wanted)]
  }

  path
}
