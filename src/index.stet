// The branches of the tree, seen as a row of leaves with a fence between each two. So two leaves
// are neighbors whether or not they have the same parent.
import ./branch { Branch }
import ./key { Key }
import ./leaf { Leaf }
import ./page { PageNumber, damaged }
import ./pager { Pager }

// A leaf's page, and the keys that it's responsible for: from `low` up to, but not including,
// `high`.
pub data Spot { page: PageNumber, low: Key, high: Key? }

pub fn Spot.covers(self, wanted: Key) -> Bool {
  @low <= wanted and (@high is not some(high) or wanted < high)
}

pub fn locate(edit pages: Pager, wanted: Key) -> Spot {
  claim if succeeds { result.covers(wanted) }

  var spot = Spot { page: pages.header.root, low: key.lowest, high: none }
  for _ in 0..pages.header.height {
    spot = pages.read_branch(spot.page, parent => step_down(spot, parent, wanted))
  }

  spot
}

// The spot of the child that's responsible for `wanted`, of the branch that's at `spot`.
fn step_down(spot: Spot, parent: Branch, wanted: Key) -> Spot {
  // A child is only responsible for keys that its parent is.
  claim if succeeds {
    every other: Key { not result.covers(other) or spot.covers(other) }
  }

  // An outdated branch has a sound checksum, and could make a walk along the leaves skip some.
  if parent.fences.first() is some(first)
      and parent.fences.last() is some(last)
      and not (spot.low < first and spot.covers(last)) {
    fail damaged(spot.page, "it has fences that belong elsewhere")
  }

  slot = parent.slot_for(wanted)
  Spot {
    page: parent.children[slot],
    low: if slot > 0 { parent.fences[slot - 1] } else { spot.low },
    high: if slot < parent.fences.size { parent.fences[slot] } else { spot.high },
  }
}

// Lends `use` the leaf at a spot, once it's been checked against its fences.
pub fn read_checked_leaf<T: Owned>(edit pages: Pager, spot: Spot, use: fn(Leaf) -> T) -> T {
  pages.read_leaf(spot.page, held => {
    check_leaf(spot, held)
    use(held)
  })
}

fn check_leaf(spot: Spot, held: Leaf) {
  claim succeeds == every found in held.entries { spot.covers(found.key) }

  if held.entries.size > 0
      and not (spot.covers(held.first_key()) and spot.covers(held.last_key())) {
    fail damaged(spot.page, "it has keys that belong elsewhere")
  }
}

pub fn left_of(edit pages: Pager, spot: Spot) -> Spot? {
  if spot.low == key.lowest { none } else { locate(edit pages, spot.low.previous()) }
}

pub fn right_of(edit pages: Pager, spot: Spot) -> Spot? { locate(edit pages, try spot.high) }

// Moves the fence between two leaves. It has to stay between the fences on either side of it.
pub fn move_fence(edit pages: Pager, from: Key, to: Key) {
  // The fences on either side may be in other branches, which `Branch.move_fence` can't see.
  target = locate(edit pages, to)
  if target.low != from and (target.high != from or target.low == to) {
    panic("a fence stays between those beside it")
  }

  for number in branches_above(edit pages, from) {
    if pages.read_branch(number, parent => parent.position_of(from)) is some(position) {
      pages.edit_branch(number).move_fence(position, to)
      return
    }
  }

  panic("a fence that `locate` gave is on the path to its key")
}

// Hands a new leaf the keys from `fence` on, of those that the leaf there had.
pub fn add_leaf(edit pages: Pager, fence: Key, new_leaf: PageNumber) {
  var rising_fence = fence, rising_page = new_leaf
  for number in reverse branches_above(edit pages, fence) {
    edit parent = pages.edit_branch(number)

    // allow(slow-guard): the check that the fence is new is a binary search.
    parent.insert(rising_fence, rising_page)
    if parent.fits() { return }

    (middle, upper) = parent.split()
    (rising_fence, rising_page) = (middle, pages.add(:branch(upper)))
  }

  pages.header.root = pages.add(:branch(branch.above(pages.header.root, rising_fence, rising_page)))
  pages.header.height += 1
}

// Hands a leaf's keys to the leaf on its left. It frees its page, and those of the branches that
// this leaves with nothing to do.
pub fn remove_leaf(edit pages: Pager, spot: Spot) {
  require spot.low != key.lowest

  pages.free(spot.page)
  for number in reverse branches_above(edit pages, spot.low) {
    edit parent = pages.edit_branch(number)
    if parent.fences.is_empty() {
      pages.free(number)
      continue
    }

    slot = parent.slot_for(spot.low)
    if slot > 0 {
      parent.remove(slot - 1, slot)
      join_branches(edit pages, spot.low)
    } else {
      // The leaf on its left is under another branch, so the fence between them is further up.
      high = parent.fences[0]
      parent.remove(0, slot)
      move_fence(edit pages, spot.low, high)
      join_branches(edit pages, high)
    }

    drop_idle_roots(edit pages)
    return
  }

  panic("a leaf that isn't the first has a fence on its path")
}

// Joins each branch above a key with one that has the same parent, if they fit in one page.
fn join_branches(edit pages: Pager, below: Key) {
  path = branches_above(edit pages, below)
  for number in reverse path[..path.size - 1] {
    slot = pages.read_branch(number, parent => parent.slot_for(below))
    _ = join_children(edit pages, number, slot - 1) or join_children(edit pages, number, slot)
  }
}

// Returns true if the branch has a fence at `position`, and the branches beside it have become one.
fn join_children(edit pages: Pager, number: PageNumber, position: Int) -> Bool {
  beside = pages.read_branch(number, parent => {
    parent.fences.get(position)
      .map(fence => (parent.children[position], fence, parent.children[position + 1]))
  })

  (left, fence, right) = beside else return false
  left_size = pages.read_branch(left, lower => lower.fences.size)
  if left_size + 1 + pages.read_branch(right, upper => upper.fences.size) > branch.max_fences {
    return false
  }

  upper = pages.read_branch(right, held => held)
  pages.edit_branch(left).append(fence, upper)
  pages.edit_branch(number).remove(position, position + 1)
  pages.free(right)
  true
}

fn drop_idle_roots(edit pages: Pager) {
  while pages.header.height > 0 {
    root = pages.header.root
    [only_child] = pages.read_branch(root, parent => parent.children) else return
    pages.free(root)
    pages.header.root = only_child
    pages.header.height -= 1
  }
}

// The pages from the root down to the parent of the key's leaf.
pub fn branches_above(edit pages: Pager, wanted: Key) -> List<PageNumber> {
  var path = List<PageNumber>(), number = pages.header.root
  for _ in 0..pages.header.height {
    path.push(number)
    number = pages.read_branch(number, parent => parent.children[parent.slot_for(wanted)])
  }

  path
}
