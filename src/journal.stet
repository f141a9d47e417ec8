// The layout of a journal, which holds a change's new versions of the pages that were there before.
//
// It's a row of slots, each with a page's number and then the page. The last slot is for page 0,
// which every change rewrites. A trailer comes after that, with the change's origin.
import io
import ./page { PageNumber, damaged }

const number_size = 8

// A delete may free most of the pages, and those are nearly all zeros. So a page with a payload of
// up to this size gets a short slot, without the rest, which is marked by a bit of its number.
const short_payload_size = 12
const short_image_size = page.checksum_size + short_payload_size
const short_mark = 1 << 48

// Where a page's image is in a journal.
pub data Slot { at: Size, is_short: Bool }

fn Slot.image_size(self) -> Size {
  if @is_short { short_image_size } else { page.size }
}

pub type Journal {
  pub readonly file: io.File,
  pub readonly slots: Map<PageNumber, Slot> = Map(),
  size: Size = 0,  // of the slots
}

// Starts a journal in an empty file.
pub fn start(take file: io.File) -> Journal { Journal { file } }

// Reads a journal that's complete, and checks all of its slots before any is used.
pub fn load(take file: io.File) -> Journal {
  var found = Journal { file }
  while not found.slots.has(0) {
    head = found.file.read_exact(found.size, number_size)
      else fail damaged(0, "the journal is cut short")
    marked = head.le_i64(0) else panic("it has 8 bytes")
    number = PageNumber.of(marked & ~short_mark) else fail damaged(0, "the journal is garbled")
    _ = found.add_slot(number, is_short: marked != number)
    image = found.image(number) else panic("it has a slot")
    _ = page.unseal(number, image) catch _ { fail damaged(number, "its journal copy is garbled") }
  }

  found
}

// The page as it's to be stored, if the journal has it.
pub fn Journal.image(self, number: PageNumber) -> List<u8>? {
  slot = try @slots.get(number)
  var image =
    @file.read_exact(slot.at, slot.image_size()) else fail damaged(0, "the journal is cut short")
  image.grow_to(page.size, 0)
  image
}

pub fn Journal.write(edit self, number: PageNumber, payload: [u8]) {
  is_short = payload.size <= short_payload_size

  // A full slot is always written over, so that none is left with a text that's since been erased.
  slot = if @slots.get(number) is some(had) and (is_short or not had.is_short) {
    had
  } else {
    @add_slot(number, is_short)
  }

  marked = if slot.is_short { number + short_mark } else { number }
  image = page.seal(number, payload)
  contents = concat([u64(marked).le_bytes(), image[..slot.image_size()]])
  @file.write_at(slot.at - number_size, contents)
}

// A page's later slot takes the place of an earlier one.
fn Journal.add_slot(edit self, number: PageNumber, is_short: Bool) -> Slot {
  slot = Slot { at: @size + number_size, is_short }
  @slots[number] = slot
  @size = slot.at + slot.image_size()
  slot
}

// It's empty in an earlier version's journal.
pub fn Journal.trailer(self) -> List<u8> {
  var trailer = List<u8>()
  @file.read_with(at: @size, piece => trailer.extend(piece))
  trailer
}

pub fn Journal.write_trailer(self, trailer: [u8]) { @file.write_at(@size, trailer) }
