import file_details
import system { FakeDisk }
import tasks
import ./helpers { work_from, written }

with Fs, Disk, FileInfo, FileControl = FakeDisk.new()

const file: Path = "work.json"

fn work(rows: Str) -> Frozen<Workbench> { Frozen.of(work_from(rows)) }

// Opens a new file and creates it, as the program does when it starts.
fn begin(path: Path) -> Storage {
  var storage = open(path, none).0
  storage.save(work(""))
  storage
}

fn saved_rows() -> Text { written(document.decode(io.read(file)).items) }

test "once the disk works again, a save succeeds, whatever became of those before it" {
  var storage = begin(file)
  simulate(
    () => for rows in ["a", "a i"] {
      storage.save(work(rows)) catch io.Error(_) {}
    }
  )

  // This includes going back to the work that was last known to be saved.
  rows = each("", "a", "a i u")
  storage.save(work(rows))
  expect saved_rows() == rows
}

test "an earlier version that someone has put back isn't overwritten" {
  var storage = begin(file)
  storage.save(work("a"))
  earlier = io.read(file)
  storage.save(work("a i"))
  io.save(file, earlier)
  expect storage.save(work("a i u")) fails ChangedElsewhere {}
  expect saved_rows() == "a"
}

test "a file that appears just as a new one is begun isn't overwritten" {
  var storage = open(file, none).0
  io.save(file, "theirs")
  expect storage.save(work("a")) fails ChangedElsewhere {}
  expect io.read_text(file) == "theirs"
}

test "permission to overwrite outlasts a full disk, but is only for what was there" {
  var storage = begin(file)
  io.save(file, "theirs")
  Disk.free_bytes = 0
  expect storage.save(work("a"), overwrites: true) fails io.Error { reason: :full, .. }
  Disk.free_bytes = 1_000_000

  if each(true, false) {
    storage.save(work("a"))
    expect saved_rows() == "a"
  } else {
    io.save(file, "newer")
    expect storage.save(work("a")) fails ChangedElsewhere {}
    expect io.read_text(file) == "newer"
  }
}

test "a file that can't be read just now isn't taken for a missing one" {
  io.save(file, document.encode(work("a").value))
  simulate(() => {
    (_, bench) = open(file, none) catch io.Error(_) { return }
    expect written(bench.items) == "a"
  })
}

test "of several copies that save at once, just one succeeds, and the file has its work" {
  opened = begin(file)
  versions: List<Text> = ["a", "i", "u"]
  outcomes = simulate(only: [], () => tasks.map(versions, rows => {
    var storage = copy opened
    storage.save(work(rows)) catch ChangedElsewhere(_) { return false }
    true
  }))

  expect outcomes == versions.map(rows => rows == saved_rows())
  expect outcomes.has(true)
}

test "copies that save beside the file at once each get a name that was free" {
  storage = begin(file)
  file_details.make_symlink("nowhere", "work.json.unsaved1")
  io.make_folders("work.json.unsaved3")
  versions: List<Text> = ["a", "i", "u"]
  paths =
    simulate(only: [], () => tasks.map(versions, rows => storage.save_beside(work(rows).value)))

  expect paths.map(path => written(document.decode(io.read(path)).items)) == versions
  expect paths.map(path => path.display()).sorted() == [2, 4, 5].map(n => "./work.json.unsaved{n}")
}

const sheet: Path = "work.txt"
const earlier_handout = "41 of 41 named, 1 repeat, 14 markers\n"

test "a handout replaces an earlier one, and leaves the work's file alone" {
  storage = begin(file)
  io.save(sheet, each("", earlier_handout + "a much longer handout\n".repeat(9)))
  storage.write_handout(sheet, work("a").value)
  expect io.read_text(sheet) == "0 of 0 named, 0 repeats, 0 markers\n\n1. a\n"
  expect saved_rows() == ""
}

data Numbers { named: u64, classes: u64, repeats: u16, markers: u16 }

fn Numbers.line(self) -> Text {
  repeats = Int(@repeats).with_noun("repeat")
  "{@named} of {@classes} named, {repeats}, {Int(@markers).with_noun("marker")}"
}

// What may have the handout's name. Only `empty` and `counts` are there to be replaced.
type Occupant =
  | empty
  | counts(Numbers, rest: List<u8>)
  | counts_misspelled(Numbers, at: u8)
  | counts_cut_short(Numbers, at: u8)
  | counts_further_down(Numbers, above: Text)
  | anything(List<u8>)

fn Occupant.contents(self) -> List<u8> {
  match self {
    :empty => []
    :counts(numbers, rest) => concat([numbers.line(), "\n", rest])
    :counts_misspelled(numbers, at) => {
      var line = numbers.line().into_bytes()
      line.insert(at % (line.size + 1), 'x')
      line
    }
    :counts_cut_short(numbers, at) => {
      line = numbers.line()
      concat([line.first_bytes(at % (line.size - 1)), "\n"])
    }
    :counts_further_down(numbers, above) => concat(["#{above}\n", numbers.line(), "\n"])
    :anything(bytes) => concat(["#", bytes])
  }
}

test "a handout replaces just what's empty or begins with counts, through any links" (
  occupant: Occupant?,
) {
  storage = begin(file)
  links = each(0..3)
  names: List<Path> = [sheet, "linked.txt", "thesis.tex"]
  for at in 0..links { file_details.make_symlink(names[at + 1], names[at]) }
  if occupant is some(found) { io.save(names[links], found.contents()) }

  var expected = copy Fs.files
  may_write = if occupant is some(found) { found is :empty | :counts(_, _) } else { links == 0 }
  if may_write {
    expected[names[links].display()] = handout.text_of(work("a").value).into_bytes()
  }

  is_written = {
    storage.write_handout(sheet, work("a").value)
    true
  } catch _ {
    false
  }

  expect is_written == may_write and Fs.files == expected
}

test "a handout never takes the place of the work's own file, whatever has become of that" {
  storage = begin(sheet)
  match each("kept", "changed", "removed") {
    "changed" => io.save(sheet, "theirs")
    "removed" => io.remove(sheet)
    else => {}
  }

  before = copy Fs.files
  expect storage.write_handout(sheet, work("a").value) fails KeptForWork {}
  expect Fs.files == before
}

test "nor does it through a link, in either direction" {
  if each(true, false) {
    file_details.make_symlink(file, sheet)
  } else {
    file_details.make_symlink(sheet, file)
  }

  storage = begin(file)
  io.save(file, "theirs")
  expect storage.write_handout(sheet, work("a").value) fails KeptForWork {}
  expect io.read_text(file) == "theirs"
}

test "whatever fails, a handout doesn't replace other work or an essay" {
  storage = begin(file)
  other = each(document.encode(work("i").value), "my essay\n")
  io.save(sheet, other)
  simulate(() => storage.write_handout(sheet, work("a").value) catch _ {})
  expect io.read_text(sheet) == other
}

test "whatever fails, the handout is whole, and it's the new one if it's said to be written" {
  storage = begin(file)
  io.save(sheet, earlier_handout)
  is_written = simulate(() => {
    storage.write_handout(sheet, work("a").value) catch io.Error(_) { return false }
    true
  })

  found = io.read_text(sheet)
  expect found == handout.text_of(work("a").value) or (found == earlier_handout and not is_written)
}

test "of several copies that write the handout at once, one's is left whole" {
  storage = begin(file)
  versions: List<Text> = ["a", "i u", "e o [K]"]
  _ = simulate(only: [], () => tasks.map(versions, rows => {
    storage.write_handout(sheet, work(rows).value)
  }))

  expect versions.map(rows => handout.text_of(work(rows).value)).has(io.read_text(sheet))
}
