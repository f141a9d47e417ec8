// Gives commands their turns at an archive in the order that they asked.
//
// The folder's lock is what keeps them apart, but it serves its waiters in no order. So they first
// stand in line: each locks the byte of a file whose offset is the time when it came, and waits
// until no earlier byte is locked. Such a lock writes nothing, a reader may take it, and it ends
// with its process.
//
// A waiter that's been suspended mustn't hold up the rest. So each second has a row of bytes of its
// own, and a waiter has to keep taking its place in the next.
import io { Folder }
import system { Disk }

// A wait that's this long is mentioned.
const long_wait = 10s

// Waits for the folder's lock, in the line at its file `line_name`.
pub fn take_turn(folder: Folder, line_name: Str, shared: Bool = false) -> io.Lock {
  claim never uses files except [files.read, Folder.lock, Disk.lock]

  // An archive that's still being made has no line.
  line = folder.open(line_name) catch io.Error { reason: :missing, .. } {
    return folder.lock(shared: shared)
  }

  (came_at, place) = (Clock.monotonic(), Clock.monotonic_micros() + 1)
  var renewed_in = -1, first_since = came_at, is_mentioned = false
  loop {
    second = Clock.monotonic_micros() / 1_000_000
    is_first = Disk.is_locked(line.handle, row_start(second), place) is not :locked
    if is_first and try_lock(folder, shared) is some(lock) { return lock }

    if second != renewed_in { renew(line, place, second) }
    renewed_in = second

    now = Clock.monotonic()
    if not is_first { first_since = now }
    if now - came_at >= long_wait and not is_mentioned {
      Log.line("waiting for the lock on {folder.name}")
      is_mentioned = true
    }

    _ = Timer.sleep(pause_after(in_line: now - came_at, as_first: now - first_since))
  }
}

// Each waiter that's slow to see that its turn has come delays all those behind it. So a long line
// hardly slows the checks down, though a long turn does.
fn pause_after(in_line: Duration, as_first: Duration) -> Duration {
  min(max(in_line / 1000 + as_first / 50, 1ms), 50ms)
}

// A row has a byte for each microsecond of 570 years. The rows come round again after about four
// minutes. Other versions of the program stand in the same line, so these sizes have to stay.
const row_size = 2.pow(54)
const row_count = 256

fn row_start(second: Int) -> Int { second.floor_mod(row_count) * row_size }

// On a disk that has no such locks, turns are as safe, but in no order.
fn renew(line: io.File, place: Int, second: Int) {
  for held in second..=second + 1 {
    _ = Disk.lock(line.handle, row_start(held) + place, 1, :shared)
  }

  _ = Disk.lock(line.handle, row_start(second - 2) + place, 1, :unlock)
}

fn try_lock(folder: Folder, shared: Bool) -> io.Lock? {
  folder.lock(wait: 0s, shared: shared) catch io.Error { reason: :busy, .. } { none }
}
