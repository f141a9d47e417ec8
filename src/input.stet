// An import's input. A pipe's writer may be slow, or may itself be waiting for the archive, so a
// pipe is read to its end before the archive is locked. A file is read in place, and may be
// rewritten meanwhile, so its end is only given once it's known to have been one version.
import crc
import file_changes
import io

// More than this is kept in a file that has no name.
const max_bytes_in_memory = 1 << 20

// Waits until all of the file or standard input is there. Then it passes `use` a function that
// returns the next piece of it, or none at its end. For a file that has changed, that function
// fails instead of ending.
pub fn with_whole<E>(
  path: Path?,
  spool_folder: Path,
  use: fn(fn() -> List<u8>? fails io.Error) fails E | io.Error,
) {
  opened = if path is some(named) { some(io.open(named)) } else { io.open_stdin() }
  match take opened {
    some(file) if file.stat().kind == :file => {
      version = version_of(file)
      if path is some(named) { wait_for_writer(named) }
      read_in_place(version, use)
    }
    some(pipe) => read_by_spool(pipe.into_reader(), none, spool_folder, use)
    none => read_by_spool(io.stdin(), file_behind_stdin(), spool_folder, use)
  }
}

// A file as it was before any of it was read, and a checksum of what's been read since.
type Version { file: io.File, stat: io.Stat, size_read: Size = 0, checksum: u64 = 0 }

fn version_of(take file: io.File) -> Version { Version { stat: file.stat(), file } }

fn Version.add(edit self, piece: [u8]) {
  @size_read += piece.size
  @checksum = crc.crc64(@checksum, piece)
}

// Fails if the file has changed. Its size and time miss a rewrite that puts the time back, or comes
// within a tick of the disk's clock, so what was read from `start` on is also read again.
fn Version.confirm(self, start: Size) {
  var again: u64 = 0
  @file.read_with(at: start, max_bytes: @size_read, piece => again = crc.crc64(again, piece))
  if again != @checksum or @file.stat() != @stat { fail @file.error(:changed) }
}

// A rewrite that's under way may pause for longer than a short import takes, as `cp` does once it
// has emptied the file. This gives it time to show. A file may also just be held open, so that's no
// reason to refuse it.
fn wait_for_writer(path: Path) {
  give_up_at = Clock.monotonic() + 1s
  while Clock.monotonic() < give_up_at {
    // This needs the file's folder, which a path such as /dev/fd/3 doesn't give.
    is_open = io.is_open_for_writing(path) catch io.Error { reason: :denied, .. } { none }
    if is_open != true { return }
    _ = Timer.sleep(10ms)
  }
}

fn read_in_place<E>(
  take version: Version,
  use: fn(fn() -> List<u8>? fails io.Error) fails E | io.Error,
) {
  var is_confirmed = false
  var reader = version.file.reader()
  use(() => {
    piece = reader.next()
    if piece is some(bytes) {
      version.add(bytes)
    } else if not is_confirmed {
      version.confirm(start: 0)
      is_confirmed = true
    }

    piece
  }) catch failure {
    // A line that was refused may be one that nobody wrote.
    if not is_confirmed { version.confirm(start: 0) }
    fail failure
  }
}

fn read_by_spool<E>(
  take reader: io.Reader,
  take behind: Version?,
  spool_folder: Path,
  use: fn(fn() -> List<u8>? fails io.Error) fails E | io.Error,
) {
  io.make_folders(spool_folder)
  file_changes.spool_with(spool_folder, max_bytes_in_memory, (edit spool) => {
    while reader.next() is some(piece) {
      spool.add(piece)
      if edit behind is some(version) { version.add(piece) }
    }

    if behind is some(version) {
      // What was read is the end of the file.
      version.confirm(
        Size.of(version.stat.size - spool.size) else fail version.file.error(:changed)
      )
    }

    var at: Size = 0
    use(() => spool.next(edit at))
  })
}

// A file that's been partly read, or is open for writing too, only comes as a stream. It can still
// be watched under this name, unless the system lacks that or this user may not open the file.
fn file_behind_stdin() -> Version? {
  {
    if io.stat("/dev/stdin")?.kind != :file { return none }
    version_of(io.open("/dev/stdin"))
  } catch io.Error { reason: :denied, .. } {
    none
  }
}
