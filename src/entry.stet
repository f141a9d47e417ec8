// One message, as a leaf holds it.
import ./key { Key }
import ./page { PageNumber, stored_number }

// A quarter of a leaf. With entries no larger, two full leaves and one more entry always fit in
// three.
pub const max_size = 1016

// The key, the arrival number and a 16-bit length.
const head_size = key.stored_size + 8 + 2
pub const max_short_text = max_size - head_size

// A length that stands for a long text, whose three numbers follow.
const long_marker = 0xffff
const long_size = 3 * 8

pub type ShortText = List<u8> where it.size <= max_short_text

// Where a text that's too long for a leaf begins, among the text pages.
pub data LongText { page: PageNumber, offset: Size, size: Size }

pub type Body = short(ShortText) | long(LongText)

// `arrival` is the number of messages that were stored before this one, even if deleted since.
pub data Entry { key: Key, arrival: Size, body: Body }

pub type EntrySize = Int where head_size <= it <= max_size

// The bytes that it takes in a leaf.
pub fn Entry.size(self) -> EntrySize {
  match @body {
    :short(text) => head_size + text.size
    :long(_) => head_size + long_size
  }
}

pub spec fn stored(written: Entry) -> List<u8> {
  claim result.size == written.size()

  key.stored(written.key)
    + stored_number(written.arrival)
    + stored_length(written.body).le_bytes()
    + stored_body(written.body)
}

spec fn stored_length(body: Body) -> u16 {
  match body {
    :short(text) => u16(text.size)
    :long(_) => long_marker
  }
}

spec fn stored_body(body: Body) -> [u8] {
  match body {
    :short(text) => text
    :long(long) => stored_number(long.page) + stored_number(long.offset) + stored_number(long.size)
  }
}

pub fn Entry.encode_to(self, edit out: List<u8>) {
  claim out == old out + stored(self)
  claim out.size == old out.size + @size()

  @key.encode_to(edit out)
  out.put_le_i64(@arrival)
  match @body {
    :short(text) => {
      out.put_le16(u16(text.size))
      out.extend(text)
    }
    :long(long) => {
      out.put_le16(long_marker)
      out.put_le_i64(long.page)
      out.put_le_i64(long.offset)
      out.put_le_i64(long.size)
    }
  }
}

// Reads the entry that `bytes` starts with.
pub fn decode(bytes: [u8]) -> Entry? {
  claim if result is some(entry) { entry.size() <= bytes.size }
  claim every written: Entry {
    if bytes.starts_with(stored(written)) { result == written }
  }

  length = try bytes.le16(head_size - 2)
  Entry {
    key: try key.decode_at(bytes, 0),
    arrival: try Size.of(try bytes.le_i64(key.stored_size)),
    body: try decode_body(length, bytes[head_size..]),
  }
}

fn decode_body(length: u16, bytes: [u8]) -> Body? {
  claim every body: Body {
    if length == stored_length(body) and bytes.starts_with(stored_body(body)) { result == body }
  }

  if length == long_marker {
    return :long(LongText {
      page: try page.number_at(bytes, 0),
      offset: try Size.of(try bytes.le_i64(8)),
      size: try Size.of(try bytes.le_i64(16)),
    })
  }

  if length > max_short_text { return none }
  :short(copy try bytes.slice(0, length))
}

test "an entry reads back, in the size that it says" (entry: Entry) {
  var out = List<u8>()
  entry.encode_to(edit out)
  expect out.size == entry.size() and decode(out) == entry
  expect decode(out[..out.size - 1]) is none
}
