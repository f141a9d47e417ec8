// Fills and reads the archive "db", for the tests that work on whole trees.
import ./archive
import ./audit
import ./deletion
import ./key { Key }
import ./leaf { Leaf }
import ./pager { Pager }
import ./samples { Message }
import ./selection { Selection }
import ./tree

// Stores a message whose text is this long, in a change that has begun.
pub fn put(edit pages: Pager, new: Key, size: Size) {
  _ = tree.insert(edit pages, new, List.filled(size, u8('x')))
}

pub fn store_all(messages: [Message], cache_pages: Size = 4) {
  archive.change("db", cache_pages, (edit pages) => {
    for (new, text) in messages { _ = tree.insert(edit pages, new, text) }
  })
}

// Returns the number of messages that it deleted.
pub fn delete_all(chosen: Selection, cache_pages: Size = 4) -> Int {
  var count = 0
  archive.change("db", cache_pages, (edit pages) => count = deletion.delete(edit pages, chosen))
  count
}

pub fn scanned(chosen: Selection = selection.everything) -> List<Message> {
  var pages = archive.open_to_read("db"), found = List<Message>()
  _ = tree.scan(edit pages, chosen, (edit _open, stored, text) => found.push((stored, copy text)))
  found
}

pub fn leaves(edit pages: Pager) -> List<Leaf> {
  var found = List<Leaf>()
  tree.each_leaf(edit pages, visit: (edit _open, _, held) => found.push(held))
  found
}

// The committed leaves, once the archive has passed `check`.
pub fn checked_leaves() -> List<Leaf> {
  var pages = archive.open_to_read("db")
  audit.check(edit pages)
  leaves(edit pages)
}
