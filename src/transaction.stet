// A change to an archive's pages, which is all or nothing.
//
// It writes its new pages past the end of the committed ones, where nothing points yet, and its new
// versions of the others to a draft of the journal. Renaming the draft commits the change, and only
// then are those pages copied over the old ones. If that's cut short, the next change finishes it.
import io { Folder }
import ./journal { Journal }
import ./origin
import ./page { PageNumber, damaged, read_image }
import ./page_file { PageFile, draft_name, is_committed, journal_name, pages_name }

pub type Transaction {
  folder: Folder,
  lock: io.Lock,  // held until it ends
  pages: io.File,
  fresh_from: PageNumber,  // the first page that no commit refers to
  draft: Journal? = none,  // none until a committed page is written
}
  claim if @draft is some(draft) { is_draft(@folder, draft.file) }

  // Until its commit, a change neither overwrites a committed page nor cuts one off.
  claim every method { @fresh_from == old @fresh_from }
  claim every method {
    before io.File.write_at(file, at, _) {
      is_draft(old @folder, file) or at >= old @fresh_from * page.size
    }
  }

  claim every method {
    before io.File.resize(_, size) { size >= old @fresh_from * page.size }
  }

spec fn is_draft(folder: Folder, file: io.File) -> Bool { file.name == folder.name_of(draft_name) }

// Starts a change to an archive that has `page_count` committed pages.
pub fn begin(take file: PageFile, page_count: PageNumber) -> Transaction {
  claim if succeeds { result.fresh_from == page_count }
  claim before io.File.resize(_, size) { size >= page_count * page.size }
  claim never uses io.File.write_at except [take_over]

  // It builds on nothing until the folder has been synced, and the last commit finished.
  claim before Transaction.discard(_) { take_over returned _ }
  claim if succeeds { take_over returned _ }

  take_over(file)
  (folder, lock, pages) = file.into_parts()
  if pages.size() < page_count * page.size {
    fail damaged(page_count - 1, "it's past the end of the file")
  }

  var begun = Transaction { folder, lock, pages, fresh_from: page_count }
  begun.discard()
  begun
}

// Finishes the last writer's commit if that was cut short.
fn take_over(file: PageFile) {
  // The last writer may have been killed between naming a file and syncing that name. A power cut
  // could then take back its journal, or bring back the one before, so nothing is built on those
  // names until they're synced.
  claim before apply(applied, _, _) { Folder.sync(applied, "") returned _ }
  claim if succeeds { Folder.sync(file.folder, "") returned _ }

  // It only writes over pages to finish a change that was committed.
  claim never uses io.File.write_at except [apply]
  claim before apply(applied, left, _) { is_committed(applied, left.file) }
  claim io.File.resize never called

  file.folder.sync()
  if file.journal is some(left) { apply(file.folder, left, file.pages) }
}

// Passes `use` the payload of the page, as this change has left it so far.
pub fn Transaction.read<T: Owned, E>(self, number: PageNumber, use: fn([u8]) -> T fails E) -> T {
  claim if succeeds { page.unseal(number) returned _ }

  image = @draft?.image(number) else read_image(@pages, number)
  use(page.unseal(number, image))
}

// Writes a page other than page 0. Nobody else sees it before the commit.
pub fn Transaction.write(edit self, number: PageNumber, payload: [u8]) {
  require number != 0

  if number >= @fresh_from {
    @pages.write_at(number * page.size, page.seal(number, payload))
  } else {
    @write_to_draft(number, payload)
  }
}

fn Transaction.write_to_draft(edit self, number: PageNumber, payload: [u8]) {
  if @draft is none { @draft = @new_draft() }
  edit draft = @draft else panic("it was just made")
  draft.write(number, payload)
}

fn Transaction.new_draft(self) -> Journal {
  claim if succeeds { is_draft(@folder, result.file) }

  journal.start(@folder.create_new(draft_name, replacing: pages_name))
}

// Drops what a change that wasn't committed has written, in this run or an earlier one.
pub fn Transaction.discard(edit self) {
  @draft = none
  @folder.remove(draft_name, durable: false)
  @pages.resize(@fresh_from * page.size)
}

// Makes sure that no power cut brings back what `discard` has dropped, or a journal that's been
// applied. A commit does as much, but a change that turns out to be empty has none.
pub fn Transaction.sync_tidying(self) {
  claim if succeeds {
    io.File.sync(@pages) returned _ and Folder.sync(@folder, "") returned _
  }

  @pages.sync()
  @folder.sync()
}

// Ends the change with a new page 0, and makes it durable.
pub fn Transaction.commit(take self, first_payload: [u8]) {
  claim before io.File.write_at(file, _, _) {
    is_draft(@folder, file) or Folder.rename(durable: true) returned _
  }

  claim io.File.resize never called
  claim if succeeds { Folder.rename(durable: true) returned _ }

  var draft = @draft.take() else @new_draft()
  replaced = read_image(@pages, 0)
  (made, fingerprint) = origin.of_change(page.unseal(0, replaced), draft, @pages, @fresh_from)
  draft.write(0, origin.with_fingerprint(first_payload, fingerprint))
  draft.write_trailer(made.encode())
  publish(@folder, draft, @pages)
}

fn publish(folder: Folder, draft: Journal, pages: io.File) {
  // The new pages and the journal are safe before the commit, and no old page is overwritten until
  // after it.
  claim before Folder.rename(_, _, _, _, _) {
    io.File.sync(pages) returned _ and io.File.sync(draft.file) returned _
  }

  claim before io.File.write_at(_, _, _) { Folder.rename(durable: true) returned _ }
  claim if succeeds { Folder.rename(durable: true) returned _ }

  pages.sync()
  draft.file.sync()
  folder.rename(draft_name, journal_name)
  apply(folder, draft, pages)
}

// Copies a committed journal's pages into place. After a crash, it can be done again.
fn apply(folder: Folder, committed: Journal, pages: io.File) {
  claim before Folder.remove(_, _, _) { io.File.sync(pages) returned _ }

  // Page 0 goes first, as `PageFile.unlock_during` relies on.
  for number in committed.slots.keys().sorted() {
    pages.write_at(number * page.size, committed.image(number) else panic("it has a slot"))
  }

  pages.sync()

  // If a power cut brings it back, it's still the latest change, and is applied again.
  folder.remove(journal_name, durable: false)
}
