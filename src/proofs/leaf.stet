// Lemmas that say where a leaf's decoder will find each part of what was written.
part of leaf

spec fn is_stored(bytes: [u8], written: Leaf) -> Bool {
  written.fits() and bytes.starts_with(stored(written))
}

proof fn size_of_entries(entries: [Entry]) {
  claim entries.flat_map(entry.stored).size == bytes_of(entries)
}

spec fn has_trails(bytes: [u8], written: Leaf, count: Int) -> Bool {
  require 0 <= count <= written.history.trails.size

  bytes.size >= 2
    and bytes[0] == u8.wrap(written.entries.size)
    and bytes[1] == written.history.trails.size
    and every index in 0..count {
      appears_at(
        bytes,
        stored_trail(written.entries, written.history.trails[index]),
        2 + index * trail_size,
      )
    }
}

proof fn has_each_trail(bytes: [u8], written: Leaf, count: Int) {
  require 0 <= count <= written.history.trails.size,
    bytes.starts_with(stored_trails(written, count))
  decreases count
  claim has_trails(bytes, written, count)

  if count > 0 { has_each_trail(bytes, written, count - 1) }
}

proof fn has_entry(bytes: [u8], written: Leaf, position: Int) {
  require is_stored(bytes, written), 0 <= position < written.entries.size
  claim appears_at(
    bytes,
    entry.stored(written.entries[position]),
    head_size + bytes_of(written.entries[..position]),
  )

  size_of_entries(written.entries[..position])
}
