// The ways to open an archive. Each begins with a reader, whose journal has been checked, and a
// change goes on from that.
import ./audit
import ./page_file { PageFile }
import ./pager { Pager }
import ./transaction

// A writer comes back to its growing points, and this many pages take 100 to 300 MB, as shorter
// texts take more.
const writer_cache_pages = 16_384

// A delete passes each leaf once, and only comes back to branches and text pages.
pub const delete_cache_pages = 1024

// It changes nothing on disk, even after a crash.
pub fn open_to_read(folder: Path) -> Pager { checked_reader(page_file.open_shared(folder)) }

// Commits all that `edits` does, or none of it if that fails. It creates a missing archive.
pub fn change<E>(
  folder: Path,
  cache_pages: Size = writer_cache_pages,
  edits: fn(edit Pager) fails E,
) {
  change_file(page_file.open_or_create_exclusive(folder, pager.new_archive()), cache_pages, edits)
}

// Like `change`, but a missing archive is a failure.
pub fn change_existing<E>(folder: Path, cache_pages: Size, edits: fn(edit Pager) fails E) {
  change_file(page_file.open_exclusive(folder), cache_pages, edits)
}

// A change to an archive that exists, which only begins once `reads` has succeeded. That may let
// writers in, but both get the same archive, whatever has its name by then.
pub fn read_then_change<T: Owned, E>(
  folder: Path,
  cache_pages: Size,
  reads: fn(edit Pager) -> T fails E,
  edits: fn(edit Pager, T) fails E,
) {
  var reader = checked_reader(page_file.open_exclusive(folder))
  found = reads(edit reader)
  file = page_file.reopen_exclusive(reader.into_file())
  change_file(file, cache_pages, (edit pages) => edits(edit pages, found))
}

fn change_file<E>(take file: PageFile, cache_pages: Size, edits: fn(edit Pager) fails E) {
  // The pages that the transaction keeps safe are those that the committed header counts.
  claim before transaction.begin(_, page_count) {
    last pager.read_header returned found and page_count == found.page_count
  }

  checked_reader(file).change(cache_pages, edits)
}

// Settles any doubt about a journal, before anything relies on that.
fn checked_reader(take file: PageFile) -> Pager {
  doubt = file.doubt
  var pages = pager.reader_of(file)
  if doubt is some(open) {
    in_journal = pages.header
    open.settle(in_journal, audit: () => audit.check(edit pages))
  }

  pages
}
