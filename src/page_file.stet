// The files of an archive, and the journal that makes a change to them all or nothing.
//
// `pages` holds the pages. A change writes its new pages past the end of the committed ones, where
// nothing points yet, and its new versions of the others to `journal.new`. Renaming that to
// `journal` commits the change, and only then are those pages copied over the old ones. So a file
// named `journal` is always whole: a reader looks there first, and the next writer finishes the
// copying.
import io
import ./page { PageNumber, damaged }

// The journal is a row of slots, each with a page's number and then the page. The last slot is for
// page 0, which every change rewrites.
const slot_size = 8 + page.size

// Where each page's image is in a journal.
type Journal { file: io.File, offsets: Map<PageNumber, Size> = Map() }

pub type PageFile {
  folder: Path,
  lock: io.Lock,
  pages: io.File,
  journal: Journal?,  // a reader's is committed, and a writer's is the one that it's drafting
  fresh_from: PageNumber? = none,  // the first page that no commit refers to, once a change begins
}
  claim if @fresh_from is not none and @journal is some(draft) { is_draft(@folder, draft.file) }

  // Until its commit, a change neither overwrites a committed page nor cuts one off.
  claim every method except [begin] { @fresh_from == old @fresh_from }
  claim every method except [begin] {
    before io.File.write_at(file, at, _) {
      is_draft(old @folder, file) or is_past_committed(old @fresh_from, at)
    }
  }

  claim every method except [begin] {
    before io.File.resize(_, size) { is_past_committed(old @fresh_from, size) }
  }

spec fn is_draft(folder: Path, file: io.File) -> Bool { file.name == draft_path(folder).display() }

spec fn is_past_committed(fresh_from: PageNumber?, at: Int) -> Bool {
  fresh_from is some(first) and at >= first * page.size
}

fn pages_path(folder: Path) -> Path { "{folder}/pages" }
fn journal_path(folder: Path) -> Path { "{folder}/journal" }
fn draft_path(folder: Path) -> Path { "{folder}/journal.new" }

// Waits until nobody is writing. It changes nothing on disk, even after a crash.
pub fn open_to_read(folder: Path) -> PageFile {
  claim never uses files except [files.read, io.lock]

  lock = io.lock("{folder}/", shared: true)
  PageFile { folder, lock, pages: io.open(pages_path(folder)), journal: committed_journal(folder) }
}

// Waits until nobody else is reading or writing. A new archive starts with `first_payloads`.
pub fn open_to_write(folder: Path, first_payloads: [List<u8>]) -> PageFile {
  // The last writer may have been killed between naming a file and syncing that name. A power cut
  // could then take back its journal, or bring back the one before, so nothing is built on those
  // names until they're synced.
  claim before apply(_, _, _) { io.sync(folder) returned _ }
  claim if succeeds { io.sync(folder) returned _ }

  // It only writes over pages to finish a change that was committed.
  claim before io.File.write_at(_, _, _) { committed_journal(folder) returned some(_) }
  claim io.File.resize never called

  io.make_folders(folder)
  lock = io.lock("{folder}/")
  if not io.exists(pages_path(folder)) {
    var images = List<u8>()
    for number, payload in first_payloads { images.append(page.seal(number, payload)) }
    io.save_new(pages_path(folder), images)
  }

  io.sync(folder)
  pages = io.open_to_write(pages_path(folder), create: false)
  if committed_journal(folder) is some(journal) { apply(folder, journal, pages) }
  PageFile { folder, lock, pages, journal: none }
}

// Checks all of the journal before any of it is used.
fn committed_journal(folder: Path) -> Journal? {
  file = io.open(journal_path(folder)) catch io.Error { reason: :missing, .. } { return none }
  var offsets = Map<PageNumber, Size>(), at: Size = 0
  while not offsets.has(0) {
    slot = file.read_exact(at, slot_size) else fail damaged(0, "the journal is cut short")
    number = page.number_at(slot, 0) else fail damaged(0, "the journal is garbled")
    _ = page.unseal(number, slot[8..]) catch _ {
      fail damaged(number, "its journal copy is garbled")
    }

    offsets[number] = at + 8
    at += slot_size
  }

  Journal { file, offsets }
}

// Copies a committed journal's pages into place. After a crash, it can be done again.
fn apply(folder: Path, journal: Journal, pages: io.File) {
  claim before io.remove(_, _) { io.File.sync(pages) returned _ }

  for number in journal.offsets.keys().sorted() {
    image = read_image(journal.file, journal.offsets[number], number)
    pages.write_at(number * page.size, image)
  }

  pages.sync()

  // If a power cut brings it back, it's still the latest change, and is applied again.
  io.remove(journal_path(folder), durable: false)
}

fn read_image(file: io.File, at: Size, number: PageNumber) -> List<u8> {
  file.read_exact(at, page.size) else fail damaged(number, "it's past the end of the file")
}

// Passes `use` the payload of the page's latest version.
pub fn PageFile.read<T: Owned, E>(self, number: PageNumber, use: fn([u8]) -> T fails E) -> T {
  claim if succeeds { page.unseal(number) returned _ }

  image = if @journal is some(journal) and journal.offsets.get(number) is some(at) {
    read_image(journal.file, at, number)
  } else {
    read_image(@pages, number * page.size, number)
  }

  use(page.unseal(number, image))
}

// Starts a change to an archive that has `page_count` committed pages.
pub fn PageFile.begin(edit self, page_count: PageNumber) {
  require @fresh_from is none and @journal is none
  claim if succeeds { @fresh_from == page_count }
  claim before io.File.resize(_, size) { size >= page_count * page.size }
  claim io.File.write_at never called

  if @pages.size() < page_count * page.size {
    fail damaged(page_count - 1, "it's past the end of the file")
  }

  @fresh_from = page_count
  @discard()
}

// Drops what a change that wasn't committed has written, in this run or an earlier one.
pub fn PageFile.discard(edit self) {
  @journal = none
  io.remove(draft_path(@folder), durable: false)
  @pages.resize(@first_fresh_page() * page.size)
}

fn PageFile.first_fresh_page(self) -> PageNumber { @fresh_from else panic("a change has begun") }

// Writes a page other than page 0. Nobody else sees it before the commit.
pub fn PageFile.write(edit self, number: PageNumber, payload: [u8]) {
  require number != 0

  if number >= @first_fresh_page() {
    @pages.write_at(number * page.size, page.seal(number, payload))
  } else {
    @write_to_draft(number, payload)
  }
}

fn PageFile.write_to_draft(edit self, number: PageNumber, payload: [u8]) {
  require @fresh_from is not none

  if @journal is none {
    @journal = Journal { file: io.create_new(draft_path(@folder), replacing: pages_path(@folder)) }
  }

  edit draft = @journal else panic("it was just made")
  next_slot = draft.offsets.size * slot_size
  at = draft.offsets.get_or_insert(number, next_slot + 8)
  draft.file.write_at(at - 8, concat([u64(number).le_bytes(), page.seal(number, payload)]))
}

// Ends the change with a new page 0, and makes it durable.
pub fn PageFile.commit(take self, first_payload: [u8]) {
  claim before io.File.write_at(file, _, _) {
    is_draft(@folder, file) or io.rename(durable: true) returned _
  }

  claim io.File.resize never called
  claim if succeeds { io.rename(durable: true) returned _ }

  @write_to_draft(0, first_payload)
  draft = @journal.take() else panic("page 0 is in it")
  publish(@folder, draft, @pages)
}

fn publish(folder: Path, draft: Journal, pages: io.File) {
  // The new pages and the journal are safe before the commit, and no old page is overwritten until
  // after it.
  claim before io.rename(_, _, _) {
    io.File.sync(pages) returned _ and io.File.sync(draft.file) returned _
  }

  claim before io.File.write_at(_, _, _) { io.rename(durable: true) returned _ }
  claim if succeeds { io.rename(durable: true) returned _ }

  pages.sync()
  draft.file.sync()
  io.rename(draft_path(folder), journal_path(folder))
  apply(folder, draft, pages)
}
