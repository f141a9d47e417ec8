// The yardstick for the report: a tree that always splits a full leaf in the middle. It's only
// worked out in memory, from the keys and sizes.
import sorted { SortedMap }
import ./entry { EntrySize }
import ./key { Key }
import ./leaf

pub data Insert { key: Key, size: EntrySize }

type PlainLeaf { inserts: List<Insert> = [], used: Int = 0 }

// Returns the number of leaves that these inserts would take, in this order.
pub fn leaf_count(inserts: [Insert]) -> Size {
  var leaves: List<PlainLeaf> = [PlainLeaf {}], by_fence: SortedMap<Key, Size> = SortedMap.new()
  _ = by_fence.put(key.lowest, 0)
  for new in inserts {
    found = by_fence.iter().at_most(new.key).descending().next() else panic("a fence is lowest")
    edit own = leaves[found.value]
    own.inserts.insert(own.inserts.partition_point(other => other.key < new.key), new)
    own.used += new.size
    if own.used > leaf.capacity {
      upper = own.split()
      _ = by_fence.put(upper.inserts[0].key, leaves.size)
      leaves.push(upper)
    }
  }

  leaves.size
}

// Cuts as near to the middle byte as it can, and returns the upper half.
fn PlainLeaf.split(edit self) -> PlainLeaf {
  var at = 0, lower = 0
  while 2 * lower + @inserts[at].size < @used {
    lower += @inserts[at].size
    at += 1
  }

  upper = PlainLeaf { inserts: @inserts.split_off(at), used: @used - lower }
  @used = lower
  upper
}
