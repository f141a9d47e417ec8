// Opens an archive's files, and reads its pages as the last commit left them.
//
// The file `pages` holds the pages. A crash may have left a commit that's only in the file
// `journal` so far. That's always whole, since it has another name until it is, so a reader looks
// there first.
//
// The folder is held open, so a command stays with its archive even if that's moved.
import io { Folder }
import ./journal { Journal }
import ./origin { Origin }
import ./page { Damaged, PageNumber, damaged }
import ./turns { take_turn }

pub const pages_name = "pages"
pub const journal_name = "journal"
pub const draft_name = "journal.new"

// It only reads. To change the pages, begin a `Transaction` with it.
pub type PageFile {
  pub readonly folder: Folder,
  lock: io.Lock?,  // none while it lets writers in
  pub readonly pages: io.File,
  pub readonly journal: Journal?,
}
  claim if @journal is some(left) { is_committed(@folder, left.file) }
  claim every method {
    io.File.write_at never called and io.File.resize never called
  }

pub spec fn is_committed(folder: Folder, file: io.File) -> Bool {
  file.name == folder.name_of(journal_name)
}

// Waits for the writers that came before it. It changes nothing on disk, even after a crash.
pub fn open_to_read(path: Path) -> PageFile {
  claim never uses files except [files.read, take_turn]

  folder = Folder.open_to_read(path)
  lock = take_turn(folder, pages_name, shared: true)
  pages = folder.open(pages_name)
  left = committed_journal(folder, pages)
  PageFile { folder, lock, pages, journal: left }
}

// Lets writers in while `wait` runs. Returns true if they have changed what this reader sees, so
// that the pages it has read may no longer fit together with those that it reads next.
pub fn PageFile.unlock_during<E>(edit self, wait: fn() fails E) -> Bool {
  claim never uses files except [files.read, take_turn]

  first_image = read_image(@pages, 0)
  @lock = none
  wait()
  @lock = take_turn(@folder, pages_name, shared: true)

  // Each commit counts more arrivals or more deleted messages in page 0, and that's the first page
  // to be copied into place. So if it's as it was, then so are the others. It's no use checking the
  // journal again then, and one that a crash has left may be large.
  if read_image(@pages, 0) == first_image { return false }
  @journal = committed_journal(@folder, @pages)
  true
}

// Waits for all the commands that came before it. A missing archive is created with
// `first_payloads`, or is a failure if there are none.
pub fn open_to_write(path: Path, first_payloads: [List<u8>]) -> PageFile {
  claim if first_payloads.is_empty() {
    io.make_folders never called and Folder.save_new never called
  }

  claim io.File.write_at never called and io.File.resize never called

  creates = not first_payloads.is_empty()
  if creates { io.make_folders(path) }
  folder = Folder.open_to_edit(path)
  lock = take_turn(folder, pages_name)
  if creates and not folder.exists(pages_name) {
    var images = List<u8>()
    for number, payload in first_payloads { images.append(page.seal(number, payload)) }
    folder.save_new(pages_name, images)
  }

  writable(folder, lock)
}

// Takes another turn at an archive that was opened to write, and has only been read since.
pub fn reopen_to_write(take earlier: PageFile) -> PageFile {
  claim never uses files except [files.read, take_turn, Folder.open_to_write]

  earlier.lock = none
  PageFile { folder, pages, .. } = take earlier
  lock = take_turn(folder, pages_name)

  // What was read says nothing about another archive's pages, if they've been put in this folder.
  if not folder.open(pages_name).stat().is_same_file(pages.stat()) {
    fail folder.error(pages_name, :changed)
  }

  writable(folder, lock)
}

fn writable(take folder: Folder, take lock: io.Lock) -> PageFile {
  pages = folder.open_to_write(pages_name, create: false)
  left = committed_journal(folder, pages)
  PageFile { folder, lock, pages, journal: left }
}

fn committed_journal(folder: Folder, pages: io.File) -> Journal? {
  file = folder.open(journal_name) catch io.Error { reason: :missing, .. } { return none }
  left = journal.load(file)
  if origin.recorded_in(left) is some(made) and not may_belong_to(left, made, pages) {
    fail stray_journal()
  }

  left
}

pub fn stray_journal() -> Damaged {
  damaged(0, "the journal isn't for these pages. If they're a restored backup, remove the journal")
}

// After a crash, page 0 is the one that the change replaces, or its own, or torn between the two.
fn may_belong_to(left: Journal, made: Origin, pages: io.File) -> Bool {
  if first_in_place(pages) is some(found) and origin.checksum_of(found) != made.base {
    if left.image(0) != page.seal(0, found) { return false }
  }

  pages.size() >= made.end * page.size
    and origin.shares_outside(left, pages, made.from, made.end) == made.shares
}

// Whether it has a journal that may be a stray one after all, for lack of an origin or a page 0.
pub fn PageFile.has_doubtful_journal(self) -> Bool {
  @journal is some(left) and (origin.recorded_in(left) is none or first_in_place(@pages) is none)
}

// Page 0's payload, whatever a journal says. It's none if that's torn.
pub fn PageFile.first_in_place(self) -> List<u8>? { first_in_place(@pages) }

fn first_in_place(pages: io.File) -> List<u8>? {
  image = read_image(pages, 0)
  page.unseal(0, image) catch _ { none }
}

// The page as it's stored in place, whatever a journal says.
pub fn read_image(pages: io.File, number: PageNumber) -> List<u8> {
  pages.read_exact(number * page.size, page.size)
    else fail damaged(number, "it's past the end of the file")
}

// Passes `use` the payload of the page's latest version.
pub fn PageFile.read<T: Owned, E>(self, number: PageNumber, use: fn([u8]) -> T fails E) -> T {
  require @lock is not none
  claim if succeeds { page.unseal(number) returned _ }

  image = @journal?.image(number) else read_image(@pages, number)
  use(page.unseal(number, image))
}

// Hands the open files and this command's turn over to a transaction.
pub fn PageFile.into_parts(take self) -> (Folder, io.Lock, io.File) {
  PageFile { folder, lock, pages, .. } = take self
  (folder, take lock else panic("it's this command's turn"), pages)
}
