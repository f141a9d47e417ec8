// Refuses a journal that was written for other pages than those beside it, as when a backup has
// been copied over them after a crash.
//
// `judge` goes by the journal's origin. That isn't enough if an earlier version wrote the journal,
// which then has none, or if page 0 is torn. It then leaves a `Doubt`, which is settled by looking
// at the archive that the journal would give.
import io
import ./header { Header }
import ./journal { Journal }
import ./origin { Origin }
import ./page { Damaged, damaged }

// A journal may be a stray one after all.
pub type Doubt {
  in_place: List<u8>?,  // page 0's payload in the file of pages, or none if that's torn
}

// Fails if the journal's origin shows that it's for other pages.
pub fn judge(left: Journal, pages: io.File) -> Doubt? {
  recorded = origin.recorded_in(left)
  image = page.read_image(pages, 0)
  in_place: List<u8>? = page.unseal(0, image) catch _ { none }

  made = recorded else return Doubt { in_place }
  if in_place is some(payload) and not is_before_or_after(payload, left, made) { fail stray() }
  if not has_other_pages(pages, left, made) { fail stray() }
  if in_place is none { Doubt { in_place } } else { none }
}

// After a crash, a page 0 that isn't torn is the one that the change replaces, or else its own.
fn is_before_or_after(in_place: [u8], left: Journal, made: Origin) -> Bool {
  origin.checksum_of(in_place) == made.base or left.image(0) == page.seal(0, in_place)
}

// Whether the pages that neither page 0 nor the journal vouches for are as the change left them.
fn has_other_pages(pages: io.File, left: Journal, made: Origin) -> Bool {
  pages.size() >= made.end * page.size
    and origin.shares_outside(left, pages, made.from, made.end) == made.shares
}

// Fails unless the journal's header could follow from the one in place, and `audit` finds no damage
// in the archive that the journal gives.
pub fn Doubt.settle<E>(self, in_journal: Header, audit: fn() fails E) {
  if @in_place is some(payload) and not may_follow(header.decode(payload), in_journal) {
    fail stray()
  }

  audit()
}

// Whether one command could have made `next` of `base`. None both stores and deletes.
fn may_follow(base: Header, next: Header) -> Bool {
  stored = next.arrival_count() - base.arrival_count()
  deleted = next.deleted_count - base.deleted_count
  min(stored, deleted) == 0
}

fn stray() -> Damaged {
  damaged(0, "the journal isn't for these pages. If they're a restored backup, remove the journal")
}
