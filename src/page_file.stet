// The files of an archive, and the journal that makes a change to them all or nothing.
//
// `pages` holds the pages. A change writes its new pages past the end of the committed ones, where
// nothing points yet, and its new versions of the others to `journal.new`. Renaming that to
// `journal` commits the change, and only then are those pages copied over the old ones. So a file
// named `journal` is always whole: a reader looks there first, and the next writer finishes the
// copying. That's unless its origin shows that it was written for other pages than those beside it.
//
// The folder is held open, so a command stays with its archive even if that's moved.
import io { Folder }
import ./journal { Journal }
import ./origin { Origin }
import ./page { Damaged, PageNumber, damaged }
import ./turns { take_turn }

const pages_name = "pages"
const journal_name = "journal"
const draft_name = "journal.new"

pub type PageFile {
  folder: Folder,
  lock: io.Lock?,  // none while a reader lets writers in
  pages: io.File,
  journal: Journal?,               // a committed one, or else the draft of a change that has begun
  fresh_from: PageNumber? = none,  // the first page that no commit refers to, once a change begins
}
  claim if @fresh_from is not none and @journal is some(draft) { is_draft(@folder, draft.file) }
  claim if @fresh_from is none and @journal is some(left) { is_committed(@folder, left.file) }

  // Until its commit, a change neither overwrites a committed page nor cuts one off.
  claim every method except [begin] { @fresh_from == old @fresh_from }
  claim every method except [begin] {
    before io.File.write_at(file, at, _) {
      is_draft(old @folder, file) or is_past_committed(old @fresh_from, at)
    }
  }

  claim every method except [begin] {
    before io.File.resize(_, size) { is_past_committed(old @fresh_from, size) }
  }

spec fn is_draft(folder: Folder, file: io.File) -> Bool { file.name == folder.name_of(draft_name) }

spec fn is_committed(folder: Folder, file: io.File) -> Bool {
  file.name == folder.name_of(journal_name)
}

spec fn is_past_committed(fresh_from: PageNumber?, at: Int) -> Bool {
  fresh_from is some(first) and at >= first * page.size
}

// Waits for the writers that came before it. It changes nothing on disk, even after a crash.
pub fn open_to_read(path: Path) -> PageFile {
  claim never uses files except [files.read, take_turn]

  folder = Folder.open_to_read(path)
  lock = take_turn(folder, pages_name, shared: true)
  pages = folder.open(pages_name)
  left = committed_journal(folder, pages)
  PageFile { folder, lock, pages, journal: left }
}

// Lets writers in while `wait` runs. Returns true if they have changed what this reader sees, so
// that the pages it has read may no longer fit together with those that it reads next.
pub fn PageFile.unlock_during<E>(edit self, wait: fn() fails E) -> Bool {
  require @fresh_from is none
  claim never uses files except [files.read, take_turn]

  first_image = read_image(@pages, 0)
  @lock = none
  wait()
  @lock = take_turn(@folder, pages_name, shared: true)

  // Each commit counts more arrivals or more deleted messages in page 0, and that's the first page
  // to be copied into place. So if it's as it was, then so are the others. It's no use checking the
  // journal again then, and one that a crash has left may be large.
  if read_image(@pages, 0) == first_image { return false }
  @journal = committed_journal(@folder, @pages)
  true
}

// Waits for all the commands that came before it. A missing archive is created with
// `first_payloads`, or is a failure if there are none. It can only be read until `take_over`.
pub fn open_to_write(path: Path, first_payloads: [List<u8>]) -> PageFile {
  claim if first_payloads.is_empty() {
    io.make_folders never called and Folder.save_new never called
  }

  claim io.File.write_at never called and io.File.resize never called

  creates = not first_payloads.is_empty()
  if creates { io.make_folders(path) }
  folder = Folder.open_to_edit(path)
  lock = take_turn(folder, pages_name)
  if creates and not folder.exists(pages_name) {
    var images = List<u8>()
    for number, payload in first_payloads { images.append(page.seal(number, payload)) }
    folder.save_new(pages_name, images)
  }

  writable(folder, lock)
}

// Takes another turn at an archive that was opened to write, and has only been read since.
pub fn reopen_to_write(take earlier: PageFile) -> PageFile {
  claim never uses files except [files.read, take_turn, Folder.open_to_write]

  earlier.lock = none
  PageFile { folder, pages, .. } = take earlier
  lock = take_turn(folder, pages_name)

  // What was read says nothing about another archive's pages, if they've been put in this folder.
  if not folder.open(pages_name).stat().is_same_file(pages.stat()) {
    fail folder.error(pages_name, :changed)
  }

  writable(folder, lock)
}

fn writable(take folder: Folder, take lock: io.Lock) -> PageFile {
  pages = folder.open_to_write(pages_name, create: false)
  left = committed_journal(folder, pages)
  PageFile { folder, lock, pages, journal: left }
}

// Finishes the last writer's commit if that was cut short, so that a change can begin.
pub fn take_over(take file: PageFile) -> PageFile {
  require file.fresh_from is none

  // The last writer may have been killed between naming a file and syncing that name. A power cut
  // could then take back its journal, or bring back the one before, so nothing is built on those
  // names until they're synced.
  claim before apply(applied, _, _) { Folder.sync(applied, "") returned _ }
  claim if succeeds { Folder.sync(result.folder, "") returned _ }

  // It only writes over pages to finish a change that was committed.
  claim never uses io.File.write_at except [apply]
  claim before apply(applied, left, _) { is_committed(applied, left.file) }
  claim io.File.resize never called

  file.folder.sync()
  if file.journal.take() is some(left) { apply(file.folder, left, file.pages) }
  file
}

fn committed_journal(folder: Folder, pages: io.File) -> Journal? {
  file = folder.open(journal_name) catch io.Error { reason: :missing, .. } { return none }
  left = journal.load(file)
  if origin.recorded_in(left) is some(made) and not may_belong_to(left, made, pages) {
    fail stray_journal()
  }

  left
}

pub fn stray_journal() -> Damaged {
  damaged(0, "the journal isn't for these pages. If they're a restored backup, remove the journal")
}

// After a crash, page 0 is the one that the change replaces, or its own, or torn between the two.
fn may_belong_to(left: Journal, made: Origin, pages: io.File) -> Bool {
  if first_in_place(pages) is some(found) and origin.checksum_of(found) != made.base {
    if left.image(0) != page.seal(0, found) { return false }
  }

  pages.size() >= made.end * page.size
    and origin.shares_outside(left, pages, made.from, made.end) == made.shares
}

// Whether it has a journal that may be a stray one after all, for lack of an origin or a page 0.
pub fn PageFile.has_doubtful_journal(self) -> Bool {
  @journal is some(left) and (origin.recorded_in(left) is none or first_in_place(@pages) is none)
}

// Page 0's payload, whatever a journal says. It's none if that's torn.
pub fn PageFile.first_in_place(self) -> List<u8>? { first_in_place(@pages) }

fn first_in_place(pages: io.File) -> List<u8>? {
  image = read_image(pages, 0)
  page.unseal(0, image) catch _ { none }
}

// Copies a committed journal's pages into place. After a crash, it can be done again.
fn apply(folder: Folder, committed: Journal, pages: io.File) {
  claim before Folder.remove(_, _, _) { io.File.sync(pages) returned _ }

  // Page 0 goes first, as `unlock_during` relies on.
  for number in committed.slots.keys().sorted() {
    pages.write_at(number * page.size, committed.image(number) else panic("it has a slot"))
  }

  pages.sync()

  // If a power cut brings it back, it's still the latest change, and is applied again.
  folder.remove(journal_name, durable: false)
}

fn read_image(pages: io.File, number: PageNumber) -> List<u8> {
  pages.read_exact(number * page.size, page.size)
    else fail damaged(number, "it's past the end of the file")
}

// Passes `use` the payload of the page's latest version.
pub fn PageFile.read<T: Owned, E>(self, number: PageNumber, use: fn([u8]) -> T fails E) -> T {
  require @lock is not none
  claim if succeeds { page.unseal(number) returned _ }

  image = @journal?.image(number) else read_image(@pages, number)
  use(page.unseal(number, image))
}

// Starts a change to an archive that has `page_count` committed pages.
pub fn PageFile.begin(edit self, page_count: PageNumber) {
  require @fresh_from is none and @journal is none
  claim if succeeds { @fresh_from == page_count }
  claim before io.File.resize(_, size) { size >= page_count * page.size }
  claim io.File.write_at never called

  if @pages.size() < page_count * page.size {
    fail damaged(page_count - 1, "it's past the end of the file")
  }

  @fresh_from = page_count
  @discard()
}

// Drops what a change that wasn't committed has written, in this run or an earlier one.
pub fn PageFile.discard(edit self) {
  @journal = none
  @folder.remove(draft_name, durable: false)
  @pages.resize(@first_fresh_page() * page.size)
}

// Makes sure that no power cut brings back what `discard` has dropped, or a journal that's been
// applied. A commit does as much, but a change that turns out to be empty has none.
pub fn PageFile.sync_tidying(self) {
  claim if succeeds {
    io.File.sync(@pages) returned _ and Folder.sync(@folder, "") returned _
  }

  @pages.sync()
  @folder.sync()
}

fn PageFile.first_fresh_page(self) -> PageNumber { @fresh_from else panic("a change has begun") }

// Writes a page other than page 0. Nobody else sees it before the commit.
pub fn PageFile.write(edit self, number: PageNumber, payload: [u8]) {
  require number != 0

  if number >= @first_fresh_page() {
    @pages.write_at(number * page.size, page.seal(number, payload))
  } else {
    @write_to_draft(number, payload)
  }
}

fn PageFile.write_to_draft(edit self, number: PageNumber, payload: [u8]) {
  require @fresh_from is not none

  if @journal is none { @journal = @new_draft() }
  edit draft = @journal else panic("it was just made")
  draft.write(number, payload)
}

fn PageFile.new_draft(self) -> Journal {
  claim if succeeds { is_draft(@folder, result.file) }

  journal.start(@folder.create_new(draft_name, replacing: pages_name))
}

// Ends the change with a new page 0, and makes it durable.
pub fn PageFile.commit(take self, first_payload: [u8]) {
  claim before io.File.write_at(file, _, _) {
    is_draft(@folder, file) or Folder.rename(durable: true) returned _
  }

  claim io.File.resize never called
  claim if succeeds { Folder.rename(durable: true) returned _ }

  var draft = @journal.take() else @new_draft()
  replaced = read_image(@pages, 0)
  (made, fingerprint) =
    origin.of_change(page.unseal(0, replaced), draft, @pages, @first_fresh_page())
  draft.write(0, origin.with_fingerprint(first_payload, fingerprint))
  draft.write_trailer(made.encode())
  publish(@folder, draft, @pages)
}

fn publish(folder: Folder, draft: Journal, pages: io.File) {
  // The new pages and the journal are safe before the commit, and no old page is overwritten until
  // after it.
  claim before Folder.rename(_, _, _, _, _) {
    io.File.sync(pages) returned _ and io.File.sync(draft.file) returned _
  }

  claim before io.File.write_at(_, _, _) { Folder.rename(durable: true) returned _ }
  claim if succeeds { Folder.rename(durable: true) returned _ }

  pages.sync()
  draft.file.sync()
  folder.rename(draft_name, journal_name)
  apply(folder, draft, pages)
}
