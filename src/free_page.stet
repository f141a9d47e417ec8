// A page that's waiting to be used again. It keeps nothing of what it held.
import ./page { PageNumber, stored_number }

// The payload has the page's kind, and the next free page or 0.
pub data FreePage { next: PageNumber? } where next != 0

pub spec fn stored(written: FreePage) -> [u8] { stored_number(written.next else 0) }

pub fn FreePage.encode_to(self, edit out: List<u8>) {
  claim out == old out + stored(self)

  out.put_le_i64(@next else 0)
}

pub fn decode(bytes: [u8]) -> FreePage? {
  claim never panics
  claim every written: FreePage {
    if bytes.starts_with(stored(written)) { result == written }
  }

  next = try page.number_at(bytes, 0)
  FreePage { next: if next == 0 { none } else { next } }
}
