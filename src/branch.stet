// A branch page: the pages below it, and the fences between them.
part proofs/branch

import ./key { Key }
import ./page { PageNumber, stored_number }

// The payload has the page's kind, the number of fences and the first child. Then each fence is
// followed by the child that starts there.
const head_size = 1 + 8
const pair_size = key.stored_size + 8
pub const max_fences = (page.payload_size - 1 - head_size) / pair_size

// `children[i]` has the keys from `fences[i - 1]` up to, but not including, `fences[i]`.
pub type Branch { pub readonly fences: List<Key>, pub readonly children: List<PageNumber> }
  claim @children.size == @fences.size + 1
  claim every i in 1..@fences.size { @fences[i - 1] < @fences[i] }

pub fn above(left: PageNumber, fence: Key, right: PageNumber) -> Branch {
  Branch { fences: [fence], children: [left, right] }
}

pub fn Branch.fits(self) -> Bool { @fences.size <= max_fences }

// The position of the child that's responsible for `wanted`.
pub fn Branch.slot_for(self, wanted: Key) -> Size {
  claim result <= @fences.size
  claim every position, fence in @fences { (fence <= wanted) == (position < result) }

  @fences.partition_point(fence => fence <= wanted)
}

pub fn Branch.position_of(self, fence: Key) -> Size? {
  claim if result is some(position) {
    @fences.get(position) == fence
  } else {
    not @fences.has(fence)
  }

  slot = @slot_for(fence)
  if @fences.get(slot - 1) == fence { slot - 1 } else { none }
}

// Hands `child` the keys from `fence` on, of those that the child before it had.
pub fn Branch.insert(edit self, fence: Key, child: PageNumber) {
  require @position_of(fence) is none
  claim @fences
    == (old @fences)[..old @slot_for(fence)] + [fence] + (old @fences)[old @slot_for(fence)..]
  claim @children
    == (old @children)[..old @slot_for(fence) + 1]
      + [child]
      + (old @children)[old @slot_for(fence) + 1..]

  slot = @slot_for(fence)
  @fences.insert(slot, fence)
  @children.insert(slot + 1, child)
}

// Removes a fence, and the child on one side of it. The other child takes over its keys.
pub fn Branch.remove(edit self, position: Size, slot: Size) {
  require position < @fences.size, slot == position or slot == position + 1
  claim @fences == (old @fences)[..position] + (old @fences)[position + 1..]
  claim @children == (old @children)[..slot] + (old @children)[slot + 1..]

  _ = @fences.remove(position)
  _ = @children.remove(slot)
}

pub fn Branch.move_fence(edit self, position: Size, to: Key) {
  require position < @fences.size
  require position == 0 or @fences[position - 1] < to
  require position == @fences.size - 1 or to < @fences[position + 1]
  claim @fences == (old @fences).with_item_at(position, to) and @children == old @children

  @fences[position] = to
}

// Removes the upper half, and returns it with the fence in front of it.
pub fn Branch.split(edit self) -> (Key, Branch) {
  require @fences.size > 0
  claim @fences + [result.0] + result.1.fences == old @fences
  claim @children + result.1.children == old @children

  kept = @fences.size / 2
  upper = Branch { fences: @fences.split_off(kept + 1), children: @children.split_off(kept + 1) }
  (@fences.remove(kept), upper)
}

// The reverse of `split`.
pub fn Branch.append(edit self, fence: Key, take upper: Branch) {
  require @fences.last() is not some(last) or last < fence
  require upper.fences.first() is not some(first) or fence < first
  claim @fences == old @fences + [fence] + old upper.fences
  claim @children == old @children + old upper.children

  Branch { fences, children } = take upper
  @fences.push(fence)
  @fences.append(fences)
  @children.append(children)
}

pub spec fn stored(written: Branch) -> [u8] {
  claim result.size == head_size + written.fences.size * pair_size

  stored_up_to(written, written.fences.size)
}

// The start of a branch, as far as the child after its first `count` fences.
spec fn stored_up_to(written: Branch, count: Int) -> [u8] {
  require 0 <= count <= written.fences.size
  claim result.size == head_size + count * pair_size

  child = stored_number(written.children[count])
  if count == 0 { return [u8.wrap(written.fences.size)] + child }
  stored_up_to(written, count - 1) + key.stored(written.fences[count - 1]) + child
}

pub fn Branch.encode_to(self, edit out: List<u8>) {
  require @fits()
  claim out == old out + stored(self)

  out.push(u8(@fences.size))
  out.put_le_i64(@children[0])
  for position, fence in @fences {
    invariant out == old out + stored_up_to(self, position)

    fence.encode_to(edit out)
    out.put_le_i64(@children[position + 1])
  }
}

pub fn decode(bytes: [u8]) -> Branch? {
  claim never panics
  claim every written: Branch {
    if written.fits() and bytes.starts_with(stored(written)) { result == written }
  }

  prove every written: Branch {
    if bytes.starts_with(stored(written)) { has_parts(bytes, written, written.fences.size) }
  } by {
    has_each_part(bytes, written, written.fences.size)
  }

  var fences = List<Key>(), children: List<PageNumber> = [try page.number_at(bytes, 1)]
  for position in 0..Int(bytes[0]) {
    invariant every written: Branch {
      if written.fits() and bytes.starts_with(stored(written)) {
        bytes[0] == written.fences.size
          and fences == written.fences[..position]
          and children == written.children[..position + 1]
      }
    }

    at = head_size + position * pair_size
    fence = try key.decode_at(bytes, at)
    if fences.last() is some(last) and last >= fence { return none }
    fences.push(fence)
    children.push(try page.number_at(bytes, at + key.stored_size))
  }

  Branch { fences, children }
}
