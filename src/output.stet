// Prints what's read from an archive. Output may wait for ever to be read, so it's never printed
// while the archive is locked.
import io
import ./archive
import ./lines
import ./pager { Pager }
import ./selection { Selection }
import ./tree

// Has `gather` read the archive, closes that, and prints what was gathered, even if `gather`
// failed.
pub fn read_then_print<E>(folder: Path, gather: fn(edit Pager, edit List<u8>) fails E) {
  var out = List<u8>()
  {
    var pages = archive.open_to_read(folder)
    gather(edit pages, edit out)
  } catch failure {
    print_now(out)
    fail failure
  }

  print_now(out)
}

// This leaves nothing in a buffer, to be flushed once the archive is locked again.
pub fn print_now(bytes: [u8]) { io.with_stdout(print => print(bytes)) }

// The smallest batch is what a pipe holds, and the largest bounds a scan's memory.
const min_batch_size = 64 * 1024
const max_batch_size = 32 * 1024 * 1024
type BatchSize = Int where min_batch_size <= it <= max_batch_size

// How much a scan gathers before it lets writers in and prints. Each millisecond that it had to
// wait for its turn adds the smallest batch, so that its waits come to about 16 ms for each
// megabyte.
fn batch_size(waited: Duration) -> BatchSize {
  (waited.ms() + 1).clamp(1, max_batch_size / min_batch_size) * min_batch_size
}

// What a scan went by, and the number of messages that it gave.
data Scanned { chosen: Selection, count: Int }

// Prints the chosen messages, but for a last batch that it leaves in `out`.
fn print_batches(edit pages: Pager, chosen: Selection, edit out: List<u8>) -> Scanned {
  var count = 0, batch = batch_size(waited: 0s)
  went_by = tree.scan(edit pages, chosen, (edit open, found, text) => {
    lines.format_to(edit out, found, text)
    count += 1
    if out.size >= batch {
      var printed_at = Clock.monotonic()
      open.unlock_during(() => {
        print_now(out)
        out.clear()
        printed_at = Clock.monotonic()
      })

      batch = batch_size(waited: Clock.monotonic() - printed_at)
    }
  })

  Scanned { chosen: went_by, count }
}

// Returns the number of messages that it printed.
pub fn print_messages(folder: Path, chosen: Selection) -> Int {
  var count = 0
  read_then_print(folder, (edit pages, edit out) => {
    count = print_batches(edit pages, chosen, edit out).count
  })

  count
}

// Prints the chosen messages that have arrived so far, and returns the selection of just those.
// Each of them that's still stored has been written out by then.
pub fn print_in_full(edit pages: Pager, chosen: Selection) -> Selection {
  // The scan has reached its end, and no write has failed.
  claim if succeeds {
    tree.scan(_, chosen, _) returned result and io.with_stdout never failed
  }

  // It went by the archive as that stood at the start.
  claim if succeeds { result == chosen.as_of(old pages.header.arrival_count()) }

  var out = List<u8>()
  scanned = print_batches(edit pages, chosen, edit out)
  pages.unlock_during(() => print_now(out))
  scanned.chosen
}
