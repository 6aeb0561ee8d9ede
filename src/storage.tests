import system { FakeDisk }
import tasks
import ./helpers { items_from, written }

with Fs, Disk, FileInfo, FileControl = FakeDisk.new()

const file: Path = "work.json"

fn work(rows: Str) -> Frozen<Workbench> { Frozen.of(Workbench(items_from(rows), [])) }

fn saved_rows() -> Text { written(document.decode(io.read(file)).items) }

test "once the disk works again, a save succeeds, whatever became of those before it" {
  var storage = open(file, none).0
  simulate(
    () => for rows in ["a", "a i"] {
      storage.save(work(rows)) catch io.Error(_) {}
    }
  )

  // This includes going back to the work that was last known to be saved.
  rows = each("", "a", "a i u")
  storage.save(work(rows))
  expect saved_rows() == rows
}

test "an earlier version that someone has put back isn't overwritten" {
  var storage = open(file, none).0
  storage.save(work("a"))
  earlier = io.read(file)
  storage.save(work("a i"))
  io.save(file, earlier)
  expect storage.save(work("a i u")) fails ChangedElsewhere {}
  expect saved_rows() == "a"
}

test "a file that appears just as a new one is begun isn't overwritten" {
  var storage = Storage { path: file, saved: none, replaceable: [] }
  io.save(file, "theirs")
  expect storage.save(work("a")) fails ChangedElsewhere {}
  expect io.read_text(file) == "theirs"
}

test "permission to overwrite outlasts a full disk, but is only for what was there" {
  var storage = open(file, none).0
  io.save(file, "theirs")
  Disk.free_bytes = 0
  expect storage.save(work("a"), overwrites: true) fails io.Error { reason: :full, .. }
  Disk.free_bytes = 1_000_000

  if each(true, false) {
    storage.save(work("a"))
    expect saved_rows() == "a"
  } else {
    io.save(file, "newer")
    expect storage.save(work("a")) fails ChangedElsewhere {}
    expect io.read_text(file) == "newer"
  }
}

test "a file that can't be read just now isn't taken for a missing one" {
  io.save(file, document.encode(work("a").value))
  simulate(() => {
    (_, bench) = open(file, none) catch io.Error(_) { return }
    expect written(bench.items) == "a"
  })
}

test "of several copies that save at once, just one succeeds, and the file has its work" {
  opened = open(file, none).0
  versions: List<Text> = ["a", "i", "u"]
  outcomes = simulate(only: [], () => tasks.map(versions, rows => {
    var storage = copy opened
    storage.save(work(rows)) catch ChangedElsewhere(_) { return false }
    true
  }))

  expect outcomes == versions.map(rows => rows == saved_rows())
  expect outcomes.has(true)
}
