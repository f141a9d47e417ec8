// Opens an archive's files, and reads its pages as the last commit left them.
//
// The file `pages` holds the pages. A crash may have left a commit that's only in the file
// `journal` so far. That's always whole, since it has another name until it is, so a reader looks
// there first.
//
// The folder is held open, so a command stays with its archive even if that's moved.
import io { Folder }
import ./journal { Journal }
import ./page { PageNumber, read_image }
import ./restore { Doubt }
import ./turns { take_turn }

pub const pages_name = "pages"
pub const journal_name = "journal"
pub const draft_name = "journal.new"

// It only reads. To change the pages, begin a `Transaction` with it.
pub type PageFile {
  pub readonly folder: Folder,
  lock: io.Lock?,  // none while it lets writers in
  pub readonly pages: io.File,
  pub readonly journal: Journal?,
  pub readonly doubt: Doubt?,  // about that journal, for whoever opens the archive to settle
}
  claim if @journal is some(left) { is_committed(@folder, left.file) }
  claim every method {
    io.File.write_at never called and io.File.resize never called
  }

pub spec fn is_committed(folder: Folder, file: io.File) -> Bool {
  file.name == folder.name_of(journal_name)
}

// Waits for the writers that came before it. It changes nothing on disk, even after a crash.
pub fn open_to_read(path: Path) -> PageFile {
  claim never uses files except [files.read, take_turn]

  folder = Folder.open_to_read(path)
  lock = take_turn(folder, pages_name, shared: true)
  pages = folder.open(pages_name)
  file_of(folder, lock, pages)
}

// Lets writers in while `wait` runs. Returns true if they have changed what this reader sees, so
// that the pages it has read may no longer fit together with those that it reads next.
pub fn PageFile.unlock_during<E>(edit self, wait: fn() fails E) -> Bool {
  claim never uses files except [files.read, take_turn]

  first_image = read_image(@pages, 0)
  @lock = none
  wait()
  @lock = take_turn(@folder, pages_name, shared: true)

  // Each commit counts more arrivals or more deleted messages in page 0, and that's the first page
  // to be copied into place. So if it's as it was, then so are the others. It's no use checking the
  // journal again then, and one that a crash has left may be large.
  if read_image(@pages, 0) == first_image { return false }
  (@journal, @doubt) = committed_journal(@folder, @pages)
  true
}

// Waits for all the commands that came before it. A missing archive is created with
// `first_payloads`, or is a failure if there are none.
pub fn open_to_write(path: Path, first_payloads: [List<u8>]) -> PageFile {
  claim if first_payloads.is_empty() {
    io.make_folders never called and Folder.save_new never called
  }

  claim io.File.write_at never called and io.File.resize never called

  creates = not first_payloads.is_empty()
  if creates { io.make_folders(path) }
  folder = Folder.open_to_edit(path)
  lock = take_turn(folder, pages_name)
  if creates and not folder.exists(pages_name) {
    var images = List<u8>()
    for number, payload in first_payloads { images.append(page.seal(number, payload)) }
    folder.save_new(pages_name, images)
  }

  writable(folder, lock)
}

// Takes another turn at an archive that was opened to write, and has only been read since.
pub fn reopen_to_write(take earlier: PageFile) -> PageFile {
  claim never uses files except [files.read, take_turn, Folder.open_to_write]

  earlier.lock = none
  PageFile { folder, pages, .. } = take earlier
  lock = take_turn(folder, pages_name)

  // What was read says nothing about another archive's pages, if they've been put in this folder.
  if not folder.open(pages_name).stat().is_same_file(pages.stat()) {
    fail folder.error(pages_name, :changed)
  }

  writable(folder, lock)
}

fn writable(take folder: Folder, take lock: io.Lock) -> PageFile {
  pages = folder.open_to_write(pages_name, create: false)
  file_of(folder, lock, pages)
}

fn file_of(take folder: Folder, take lock: io.Lock, take pages: io.File) -> PageFile {
  (left, doubt) = committed_journal(folder, pages)
  PageFile { folder, lock, pages, journal: left, doubt }
}

fn committed_journal(folder: Folder, pages: io.File) -> (Journal?, Doubt?) {
  file = folder.open(journal_name) catch io.Error { reason: :missing, .. } { return (none, none) }
  left = journal.load(file)
  doubt = restore.judge(left, pages)
  (left, doubt)
}

// Passes `use` the payload of the page's latest version.
pub fn PageFile.read<T: Owned, E>(self, number: PageNumber, use: fn([u8]) -> T fails E) -> T {
  require @lock is not none
  claim if succeeds { page.unseal(number) returned _ }

  image = @journal?.image(number) else read_image(@pages, number)
  use(page.unseal(number, image))
}

// Hands the open files and this command's turn over to a transaction.
pub fn PageFile.into_parts(take self) -> (Folder, io.Lock, io.File) {
  PageFile { folder, lock, pages, .. } = take self
  (folder, take lock else panic("it's this command's turn"), pages)
}
