// A page of long texts. Each starts where the last one ended, and may go on in another page.
import ./page { PageNumber, stored_number }

// The payload has the page's kind, the next page or 0 in 48 bits, the number of erased bytes in 16,
// and a 16-bit length.
const head_size = 8 + 2
const erased_unit = 1 << 48
pub const capacity = page.payload_size - 1 - head_size

pub data TextPage {
  bytes: List<u8> = [],
  next: PageNumber? = none,  // where its last text goes on, until that's deleted
  erased: Size = 0,          // how many of the bytes were those of deleted texts
} where erased <= bytes.size <= capacity and next != 0

// The number of bytes that belong to stored texts.
pub fn TextPage.used(self) -> Size { @bytes.size - @erased }

// Older versions started a text at the very end of a full page, so that it only needs `next`.
pub fn TextPage.is_needed(self) -> Bool { @used() > 0 or @next is not none }

pub fn TextPage.erase(edit self, offset: Size, size: Size) {
  require offset + size <= @bytes.size, size <= @used()
  claim @bytes.size == old @bytes.size and @used() == old @used() - size and @next == old @next
  claim every at, byte in @bytes {
    byte == if offset <= at < offset + size { 0 } else { (old @bytes)[at] }
  }

  @bytes[offset..offset + size].fill(0)
  @erased += size
}

// Adds as much of the text as fits, and returns the number of bytes that did.
pub fn TextPage.fill(edit self, text: [u8]) -> Size {
  taken = text.first_items(capacity - @bytes.size)
  @bytes.extend(taken)
  taken.size
}

pub spec fn stored(written: TextPage) -> [u8] {
  stored_number((written.next else 0) + written.erased * erased_unit)
    + u16(written.bytes.size).le_bytes()
    + written.bytes
}

pub fn TextPage.encode_to(self, edit out: List<u8>) {
  claim out == old out + stored(self)

  out.put_le_i64((@next else 0) + @erased * erased_unit)
  out.put_le16(u16(@bytes.size))
  out.extend(@bytes)
}

pub fn decode(bytes: [u8]) -> TextPage? {
  claim never panics
  claim every written: TextPage {
    if bytes.starts_with(stored(written)) { result == written }
  }

  both = try bytes.le_i64(0)
  (next, erased) = (both % erased_unit, both / erased_unit)
  length = Int(try bytes.le16(8))
  if both < 0 or erased > length or length > capacity { return none }
  TextPage {
    bytes: copy try bytes.slice(head_size, head_size + length),
    next: if next == 0 { none } else { next },
    erased,
  }
}
