// What ties a journal to the pages that it was written for.
//
// Two archives can have the same header. So page 0 also ends with a fingerprint, which is the sum
// of all the other pages' shares, and a journal ends with its origin. A page's share is made from
// its checksum. Earlier versions neither read nor write any of these.
import bytes { Bytes }
import crc
import io
import random
import ./journal { Journal }
import ./page { PageNumber, damaged }

pub data Origin {
  base: u64,  // a checksum of the page 0 that the change replaces
  // The pages that `base` doesn't vouch for, and the shares of those that aren't in the journal.
  from: PageNumber,
  end: PageNumber,
  shares: u64,
}

pub Origin is Bytes { is_saved = true }

pub fn Origin.encode(self) -> List<u8> { bytes.encode(self) }

// An earlier version's journal has none.
pub fn recorded_in(committed: Journal) -> Origin? {
  trailer = committed.trailer()
  if trailer.is_empty() { return none }
  bytes.try_decode<Origin>(trailer) else fail damaged(0, "the journal is garbled")
}

// Returns the origin of a change that has written all but page 0, and the fingerprint that it
// leaves. `base` is the payload of the page 0 that it replaces.
pub fn of_change(
  base: [u8],
  draft: Journal,
  pages: io.File,
  fresh_from: PageNumber,
) -> (Origin, u64) {
  // A fingerprint vouches for the committed pages, but not for the fresh ones, which even a backup
  // of the very same state lacks. Without a fingerprint, every page has to be added up.
  (from, vouched_shares) = match fingerprint_in(base) {
    some(had) => (fresh_from, had -% shares_replaced_by(draft, pages))
    none => (1, 0)
  }

  end = pages.size() / page.size
  shares = shares_outside(draft, pages, from, end)
  fingerprint = vouched_shares +% shares +% shares_in(draft)
  (Origin { base: checksum_of(base), from, end, shares }, fingerprint)
}

pub fn checksum_of(base: [u8]) -> u64 { crc.crc64(0, base) }

// Adds up the shares of the pages in `from..end` that aren't in the journal.
pub fn shares_outside(change: Journal, pages: io.File, from: Int, end: Int) -> u64 {
  var sum: u64 = 0
  for number in from..end {
    if not change.slots.has(number) { sum = sum +% share_at(pages, number * page.size, number) }
  }

  sum
}

fn shares_in(draft: Journal) -> u64 {
  var sum: u64 = 0
  for number, slot in draft.slots { sum = sum +% share_at(draft.file, slot.at, number) }
  sum
}

fn shares_replaced_by(draft: Journal, pages: io.File) -> u64 {
  var sum: u64 = 0
  for number, _ in draft.slots { sum = sum +% share_at(pages, number * page.size, number) }
  sum
}

// The checksum is scrambled, or the same edit in two pages would too often cancel out.
fn share_at(file: io.File, at: Int, number: Int) -> u64 {
  checksum = file.read_exact(at, page.checksum_size)
    else fail damaged(number, "it's past the end of the file")
  var scrambler = random.new(checksum.load_le32(0))
  scrambler.next()
}

const fingerprint_at = page.payload_size - 8

// Returns page 0's payload.
pub fn with_fingerprint(header: [u8], fingerprint: u64) -> List<u8> {
  require header.size <= fingerprint_at
  claim result.size == page.payload_size and result.starts_with(header)

  concat([header, List.filled(fingerprint_at - header.size, u8(0)), fingerprint.le_bytes()])
}

// It's none in a new archive, and after an earlier version's change.
fn fingerprint_in(payload: [u8]) -> u64? {
  found = try payload.le64(fingerprint_at)
  if found == 0 { none } else { found }
}
