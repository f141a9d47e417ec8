// Page 0, which says where the tree is and what it holds.
import bytes { Bytes }
import ./page { PageNumber, damaged }

// It names the version of the page layouts too.
const magic = "splits 1\n"

// The levels of branches above the leaves. No file has room for more.
pub type Height = Int where 0 <= it <= 8

// How often room has been made in each way.
pub data Tally {
  ascending_splits: Size = 0,
  descending_splits: Size = 0,
  shifts: Size = 0,
  three_way_splits: Size = 0,  // with the splits at a leaf's edge, which take their place
  half_splits: Size = 0,
}

// The defaults are those of a new archive, whose root is an empty leaf.
pub data Header {
  root: PageNumber = 1,
  height: Height = 0,
  page_count: PageNumber = 2,
  message_count: Size = 0,  // those that remain
  last_text_page: PageNumber? = none,
  tally: Tally = Tally {},
  first_free_page: PageNumber? = none,  // each free page names the next
  free_count: Size = 0,
  deleted_count: Size = 0,
}

Header is Bytes { is_saved = true }

// The number of messages that have ever been stored, which is the next one's arrival number.
pub fn Header.arrival_count(self) -> Int { @message_count + @deleted_count }

pub fn Header.count_deleted(edit self, count: Size) {
  // So no arrival number is given twice, and the header is never again as it was.
  claim @arrival_count() == old @arrival_count()
  claim if succeeds { @deleted_count == old @deleted_count + count }

  @message_count =
    Size.of(@message_count - count) else fail damaged(0, "it counts too few messages")
  @deleted_count += count
}

pub fn Header.encode(self) -> List<u8> { concat([magic, bytes.encode(self)]) }

pub fn decode(payload: [u8]) -> Header {
  if not payload.starts_with(magic) { fail damaged(0, "it isn't this program's header") }
  var at = magic.size
  bytes.try_decode_at<Header>(payload, edit at) else fail damaged(0, "its contents are invalid")
}

// A page pads it with zeros.
pub proof fn reads_back(written: Header, padding: [u8]) {
  claim decode(concat([written.encode(), padding])) == written
}
