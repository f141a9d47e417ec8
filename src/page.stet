// What all pages have in common: a size, and a checksum in front of the payload.
must not panic

import crc
import io

pub const size = 4096
pub const checksum_size = 4
pub const payload_size = size - checksum_size

// A page's position in the file. The bound is that of a file's size in bytes.
pub type PageNumber = Int where 0 <= it < 1 << 48

// Each part of a page has a spec function like this one, which gives its bytes. Its writer claims
// to add those, and its reader claims that if it meets them, it returns the same value.
pub spec fn stored_number(number: Int) -> [u8] {
  require Int.min_value() <= number <= Int.max_value()
  claim result.size == 8

  u64.wrap(number).le_bytes()
}

pub fn number_at(bytes: [u8], at: Size) -> PageNumber? {
  claim every number: PageNumber {
    if appears_at(bytes, stored_number(number), at) { result == number }
  }

  PageNumber.of(try bytes.le_i64(at))
}

// The archive's files aren't what this program wrote.
pub data Damaged { page: Int, problem: Text }

pub fn damaged(page: Int, problem: Str) -> Damaged { Damaged { page, problem } }

// It covers the page's number too, to catch a sound page that's in the wrong place.
fn checksum(number: PageNumber, payload: [u8]) -> u32 {
  crc.crc32c(crc.crc32c(0, u64(number).le_bytes()), payload)
}

pub spec fn is_sealed(number: PageNumber, image: [u8]) -> Bool {
  image.size == size and image.le32(0) == checksum(number, image[checksum_size..])
}

// Returns the page as it's stored, with its payload padded with zeros.
pub fn seal(number: PageNumber, payload: [u8]) -> List<u8> {
  require payload.size <= payload_size
  claim result.size == size and is_sealed(number, result)
  claim result[checksum_size..].starts_with(payload)

  var image = List.filled(size, u8(0))
  image[checksum_size..checksum_size + payload.size].copy_from(payload)
  image.store_le32(0, checksum(number, image[checksum_size..]))
  image
}

// Returns the page as it's stored in the file of pages, whatever a journal says.
pub fn read_image(pages: io.File, number: PageNumber) -> List<u8> {
  pages.read_exact(number * size, size) else fail damaged(number, "it's past the end of the file")
}

// Returns the payload of a stored page, with its padding.
pub fn unseal(number: PageNumber, image: [u8]) -> [u8] {
  claim succeeds == is_sealed(number, image)
  claim if succeeds {
    result.size == payload_size and result == image[checksum_size..]
  }

  if image.size != size { fail damaged(number, "it's cut short") }
  payload = image[checksum_size..]
  if image.load_le32(0) != checksum(number, payload) {
    fail damaged(number, "its checksum is wrong")
  }

  payload
}
