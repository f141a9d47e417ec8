// What ties a journal to the pages that it was written for, so that it isn't laid over a backup
// that has taken their place.
//
// Two archives can have the same header. So page 0 also ends with a fingerprint, which is the sum
// of all the other pages' shares, and a journal ends with its origin. Earlier versions neither read
// nor write these.
import bytes { Bytes }
import random
import ./page { PageNumber }

pub data Origin {
  base: u64,  // a checksum of the page 0 that the change replaces
  // The pages that `base` doesn't vouch for, and the shares of those that aren't in the journal.
  from: PageNumber,
  end: PageNumber,
  shares: u64,
}

pub Origin is Bytes { is_saved = true }

// The checksum is scrambled, or the same edit in two pages would too often cancel out.
pub fn share_of(checksum: u32) -> u64 {
  var scrambler = random.new(checksum)
  scrambler.next()
}

const fingerprint_at = page.payload_size - 8

// Returns page 0's payload.
pub fn with_fingerprint(header: [u8], fingerprint: u64) -> List<u8> {
  require header.size <= fingerprint_at
  claim result.size == page.payload_size and result.starts_with(header)

  concat([header, List.filled(fingerprint_at - header.size, u8(0)), fingerprint.le_bytes()])
}

// It's none in a new archive, and after an earlier version's change.
pub fn fingerprint_in(payload: [u8]) -> u64? {
  found = try payload.le64(fingerprint_at)
  if found == 0 { none } else { found }
}
