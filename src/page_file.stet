// Opens an archive's files, and reads its pages as the last commit left them.
//
// The file `pages` holds the pages. A crash may have left a commit that's only in the file
// `journal` so far. That's always whole, since it has another name until it is, so a reader looks
// there first.
//
// The folder is held open, so a command stays with its archive even if that's moved.
import io { Folder }
import ./journal { Journal }
import ./page { PageNumber, read_image }
import ./restore { Doubt }
import ./turns { take_turn }

pub const pages_name = "pages"
pub const journal_name = "journal"
pub const draft_name = "journal.new"

// It only reads. To change the pages, begin a `Transaction` with it.
pub type PageFile {
  pub readonly folder: Folder,
  lock: io.Lock?,  // none while it lets writers in
  pub readonly pages: io.File,
  pub readonly journal: Journal?,
  pub readonly doubt: Doubt?,  // about that journal, which is only settled as the archive opens
}
  claim if @journal is some(left) { is_committed(@folder, left.file) }
  claim every method {
    io.File.write_at never called and io.File.resize never called
  }

pub spec fn is_committed(folder: Folder, file: io.File) -> Bool {
  file.name == folder.name_of(journal_name)
}

// Takes a turn that other readers may share.
pub fn open_shared(path: Path) -> PageFile {
  claim never uses files except [files.read, take_turn]

  folder = Folder.open_to_read(path)
  lock = take_turn(folder, pages_name, shared: true)
  pages = folder.open(pages_name)
  file_of(folder, lock, pages)
}

// Lets writers in while `wait` runs. Returns true if they have changed what this reader sees, so
// that the pages it has read may no longer fit together with those that it reads next.
pub fn PageFile.unlock_during<E>(edit self, wait: fn() fails E) -> Bool {
  claim never uses files except [files.read, take_turn]

  first_image = read_image(@pages, 0)
  @lock = none
  wait()
  @lock = take_turn(@folder, pages_name, shared: true)

  // Each commit counts more arrivals or more deleted messages in page 0, and that's the first page
  // to be copied into place. So if it's as it was, then so are the others. It's no use checking the
  // journal again then, and one that a crash has left may be large.
  if read_image(@pages, 0) == first_image { return false }
  (@journal, @doubt) = committed_journal(@folder, @pages)
  true
}

// Takes a turn that no other command shares, as a transaction needs.
pub fn open_exclusive(path: Path) -> PageFile {
  claim never uses files except [files.read, Folder.open_to_edit, take_turn, Folder.open_to_write]

  folder = Folder.open_to_edit(path)
  lock = take_turn(folder, pages_name)
  exclusive_file(folder, lock)
}

// Like `open_exclusive`, but it creates a missing archive, with a page for each of these payloads.
pub fn open_or_create_exclusive(path: Path, payloads: [List<u8>]) -> PageFile {
  claim io.File.write_at never called and io.File.resize never called

  io.make_folders(path)
  folder = Folder.open_to_edit(path)
  lock = take_turn(folder, pages_name)
  if not folder.exists(pages_name) {
    var images = List<u8>()
    for number, payload in payloads { images.append(page.seal(number, payload)) }
    folder.save_new(pages_name, images)
  }

  exclusive_file(folder, lock)
}

// Takes another turn at an archive that `open_exclusive` has opened.
pub fn reopen_exclusive(take earlier: PageFile) -> PageFile {
  claim never uses files except [files.read, take_turn, Folder.open_to_write]

  earlier.lock = none
  PageFile { folder, pages, .. } = take earlier
  lock = take_turn(folder, pages_name)

  // What was read says nothing about another archive's pages, if they've been put in this folder.
  if not folder.open(pages_name).stat().is_same_file(pages.stat()) {
    fail folder.error(pages_name, :changed)
  }

  exclusive_file(folder, lock)
}

// It opens the file of pages so that a transaction can write to it later.
fn exclusive_file(take folder: Folder, take lock: io.Lock) -> PageFile {
  pages = folder.open_to_write(pages_name, create: false)
  file_of(folder, lock, pages)
}

fn file_of(take folder: Folder, take lock: io.Lock, take pages: io.File) -> PageFile {
  (left, doubt) = committed_journal(folder, pages)
  PageFile { folder, lock, pages, journal: left, doubt }
}

fn committed_journal(folder: Folder, pages: io.File) -> (Journal?, Doubt?) {
  file = folder.open(journal_name) catch io.Error { reason: :missing, .. } { return (none, none) }
  left = journal.load(file)
  doubt = restore.judge(left, pages)
  (left, doubt)
}

// Passes `use` the payload of the page's latest version.
pub fn PageFile.read<T: Owned, E>(self, number: PageNumber, use: fn([u8]) -> T fails E) -> T {
  require @lock is not none
  claim if succeeds { page.unseal(number) returned _ }

  image = @journal?.image(number) else read_image(@pages, number)
  use(page.unseal(number, image))
}

// Hands the open files and this command's turn over to a transaction.
pub fn PageFile.into_parts(take self) -> (Folder, io.Lock, io.File) {
  PageFile { folder, lock, pages, .. } = take self
  (folder, take lock else panic("it's this command's turn"), pages)
}
