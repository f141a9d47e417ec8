// Stores messages in the tree's leaves, and reads them back.
import ./entry { Entry }
import ./index { Spot }
import ./key { Key }
import ./leaf { Leaf }
import ./overflow
import ./pager { Pager }
import ./texts

pub type Outcome = stored | repeat

// Another text is already stored under this key.
pub data Conflict { key: Key }

pub fn insert(edit pages: Pager, new: Key, text: [u8]) -> Outcome {
  pages.trim()
  spot = index.locate(edit pages, new)
  if index.read_leaf(edit pages, spot, held => held.get(new)?.body) is some(existing) {
    if texts.load(edit pages, existing) != text { fail Conflict { key: new } }
    return :repeat
  }

  added = Entry {
    key: new,
    arrival: pages.header.message_count,
    body: texts.store(edit pages, text),
  }

  pages.header.message_count += 1

  edit own = pages.edit_leaf(spot.page)

  // allow(slow-guard): the check that the key is new is a binary search.
  insertion = own.insert(added)
  if not own.fits() { overflow.make_room(edit pages, spot, insertion) }
  :stored
}

// Calls `visit` with each leaf that may have keys from `first` to `last`, in order.
pub fn each_leaf<E>(
  edit pages: Pager,
  first: Key = key.lowest,
  last: Key = key.highest,
  visit: fn(edit Pager, Spot, Leaf) fails E,
) {
  var from = first
  while from <= last {
    pages.trim()
    spot = index.locate(edit pages, from)
    held = index.read_leaf(edit pages, spot, found => found)
    visit(edit pages, spot, held)
    from = spot.high else return
  }
}

// Calls `visit` with each message whose key is from `first` to `last`, in order.
pub fn scan<E>(edit pages: Pager, first: Key, last: Key, visit: fn(Key, [u8]) fails E) {
  each_leaf(edit pages, first, last, (edit open, _, held) => {
    for found in held.entries[held.position_of(first)..] {
      if found.key > last { break }
      match found.body {
        :short(text) => visit(found.key, text)
        :long(_) => visit(found.key, texts.load(edit open, found.body))
      }
    }
  })
}
