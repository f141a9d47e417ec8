// An import's input. A pipe's writer may be slow, or may itself be waiting for the archive, so a
// pipe is read to its end before the archive is locked.
import file_changes
import io

// More than this is kept in a file that has no name.
const max_bytes_in_memory = 1 << 20

// Waits until all of the file or standard input is there. Then it passes `use` a function that
// returns the next piece of it, or none at its end.
pub fn with_whole<E>(
  file: Path?,
  spool_folder: Path,
  use: fn(fn() -> List<u8>? fails io.Error) fails E | io.Error,
) {
  var reader = io.reader_or_stdin(file)
  is_regular_file = reader.size() is not none
  if is_regular_file {
    use(() => reader.next())
    return
  }

  io.make_folders(spool_folder)
  file_changes.spool_with(spool_folder, max_bytes_in_memory, (edit spool) => {
    while reader.next() is some(piece) { spool.add(piece) }
    var at: Size = 0
    use(() => spool.next(edit at))
  })
}
