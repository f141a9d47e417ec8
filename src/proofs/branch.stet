// A lemma that says where a branch's decoder will find each part of what was written.
part of branch

proof fn has_each_part(bytes: [u8], written: Branch, count: Int) {
  require 0 <= count <= written.fences.size, bytes.starts_with(stored_up_to(written, count))
  decreases count
  claim has_parts(bytes, written, count)

  if count > 0 { has_each_part(bytes, written, count - 1) }
}

spec fn has_parts(bytes: [u8], written: Branch, count: Int) -> Bool {
  require 0 <= count <= written.fences.size

  bytes.size >= head_size
    and bytes[0] == u8.wrap(written.fences.size)
    and appears_at(bytes, stored_number(written.children[0]), 1)
    and every position in 0..count {
      at = head_size + position * pair_size
      appears_at(bytes, key.stored(written.fences[position]), at)
        and appears_at(bytes, stored_number(written.children[position + 1]), at + key.stored_size)
    }
}
