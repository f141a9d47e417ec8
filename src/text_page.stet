// A page of long texts. These form one chain, and each text starts where the last one ended.
import ./page { PageNumber, stored_number }

// The payload has the page's kind, the next page or 0, and a 16-bit length.
const head_size = 8 + 2
pub const capacity = page.payload_size - 1 - head_size

pub data TextPage { bytes: List<u8> = [], next: PageNumber? = none }
  where bytes.size <= capacity and next != 0

// Adds as much of the text as fits, and returns the number of bytes that did.
pub fn TextPage.fill(edit self, text: [u8]) -> Size {
  taken = text.first_items(capacity - @bytes.size)
  @bytes.extend(taken)
  taken.size
}

pub spec fn stored(written: TextPage) -> [u8] {
  stored_number(written.next else 0) + u16(written.bytes.size).le_bytes() + written.bytes
}

pub fn TextPage.encode_to(self, edit out: List<u8>) {
  claim out == old out + stored(self)

  out.put_le_i64(@next else 0)
  out.put_le16(u16(@bytes.size))
  out.extend(@bytes)
}

pub fn decode(bytes: [u8]) -> TextPage? {
  claim never panics
  claim every written: TextPage {
    if bytes.starts_with(stored(written)) { result == written }
  }

  next = try page.number_at(bytes, 0)
  length = Int(try bytes.le16(8))
  if length > capacity { return none }
  TextPage {
    bytes: copy try bytes.slice(head_size, head_size + length),
    next: if next == 0 { none } else { next },
  }
}
