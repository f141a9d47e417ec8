import io
import system { FakeDisk }
import ./page { Damaged }
import ./samples { entry_of, times_in }

with Fs, Disk, FileInfo, FileControl = FakeDisk.new()

type Stop {}

fn insert_at(time: Int) {
  change("db", edits: (edit pages) => {
    _ = pages.edit_leaf(1).insert(entry_of(time, 50))
    pages.header.message_count += 1
  })
}

fn times_of(folder: Path) -> List<Int> {
  var pages = open_to_read(folder)
  pages.read_leaf(1, times_in)
}

// Reads the leaf, lets `meanwhile` run, and then inserts the negative of each time that it read.
fn mirror(meanwhile: fn() fails io.Error | Damaged | Stop) {
  read_then_change(
    "db",
    4,
    reads: (edit pages) => {
      times = pages.read_leaf(1, times_in)
      pages.unlock_during(meanwhile)
      times
    },
    edits: (edit pages, times) => {
      for time in times { _ = pages.edit_leaf(1).insert(entry_of(-time, 50)) }
    },
  )
}

test "a change after a read builds on what a writer left between them, wherever that stopped" {
  insert_at(1)
  (step, max_steps) = (each(0..=20), 20)
  var between = List<Int>()
  mirror(() => {
    Disk.failing_changes = [step]
    insert_at(2) catch io.Error(_) {}
    Disk.failing_changes = []
    between = times_of("db")
  })

  expect step < max_steps or between == [1, 2]
  expect times_of("db") == [-1] + between and io.list_names("db") == ["pages"]
}

test "a change after a read isn't made if the read fails" {
  insert_at(1)
  before = io.read("db/pages")
  expect mirror(() => fail Stop {}) fails Stop {}
  expect io.read("db/pages") == before
}

test "a change after a read stays with its archive, though another has taken its name" {
  insert_at(1)
  mirror(() => {
    io.rename("db", "moved")
    insert_at(2)
  })

  expect times_of("moved") == [-1, 1] and times_of("db") == [2]
}

test "a change after a read is refused if another archive has been made in the same folder" {
  insert_at(1)
  expect mirror(() => {
    io.remove("db/pages")
    insert_at(2)
  }) fails io.Error { reason: :changed, .. }

  expect times_of("db") == [2]
}
