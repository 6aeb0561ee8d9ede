// Keeps a workbench in its file, without overwriting what someone else has put there. It also names
// and writes the files that go beside that one, which are the handout and any unsaved work.
import cli
import file_details
import io
import ./document
import ./handout
import ./lessons { Lesson }
import ./workbench { Workbench }

pub type Storage {
  path: Path,
  // What the file is known to hold. It's none until a new file is saved, and after a save has
  // failed.
  saved: Frozen<Workbench>?,
  // The contents that may be replaced. A save that fails may still have reached the file, so after
  // one there are two.
  replaceable: List<List<u8>>,
}

pub data AlreadyBegun {}
pub data ChangedElsewhere {}
pub data KeptForWork {}
pub data NotHandout {}
pub data BrokenLink {}

// Fails if the file's folder is missing, which otherwise only the first save would find.
pub fn check_folder(file: cli.File) {
  _ = io.stat("{file.setting().parent_folder()}") else fail io.error(file.path(), :missing)
}

// Reads the file, or leaves a missing one for the first save to create. A lesson can only be begun
// in a new file.
pub fn open(take path: Path, lesson: Lesson?) -> (Storage, Workbench) {
  // **Opening creates nothing,** since the program may yet fail to start.
  claim never uses files except [files.read]

  existing: List<u8>? = io.read(path) catch io.Error { reason: :missing, .. } { none }
  if existing is some(contents) {
    if lesson is not none { fail AlreadyBegun {} }
    bench = document.decode(contents)
    return (Storage { path, saved: Frozen.of(bench), replaceable: [contents] }, bench)
  }

  (Storage { path, saved: none, replaceable: [] }, lesson?.workbench() else Workbench([], []))
}

// Looks at the file, so that the next save isn't skipped if that no longer has what was saved.
pub fn Storage.recheck(edit self) {
  claim never uses files except [files.read]

  // If it can't be read, that save will say why. Reading a named pipe in its place would hang.
  found: List<u8>? = file_details.open_regular_file(@path).read_all() catch io.Error(_) { none }
  if not (found is some(contents) and @replaceable.has(contents)) { @saved = none }
}

// Saves the workbench if it has changed.
pub fn Storage.save(edit self, bench: Frozen<Workbench>, overwrites: Bool = false) {
  // **No edit is skipped.** Unless this work was the last to be saved, it's written or the call
  // fails. After a failure nothing counts as saved, so the next call tries again.
  claim if succeeds {
    io.update returned _ or (old @saved is some(kept) and kept.is_same_work(bench.value))
  }

  claim if succeeds {
    @saved is some(kept) and kept.is_same_work(bench.value)
  } else {
    @saved is none
  }

  claim before document.encode(encoded) { identical(encoded, bench.value) }
  claim before io.update(path: target) { identical(target, old @path) }
  claim never uses files except [io.update]

  if @saved is some(kept) and kept.is_same_work(bench.value) { return }
  @saved = none
  contents = document.encode(bench.value).into_bytes()
  io.update(copy @path, wait: 1s, found => {
    if found is some(current) {
      // The file already has these contents if a signal interrupted this same save at its end.
      is_ours = @replaceable.has(current) or current == contents
      if not is_ours and not overwrites { fail ChangedElsewhere {} }
      @replaceable = [current]
    }

    @replaceable.push_unique(contents)
    contents
  })

  (@saved, @replaceable) = (bench, [contents])
}

// Saves work that can't go in its own file under the first free name beside that, which it returns.
pub fn Storage.save_beside(self, bench: Workbench) -> Path {
  // **Only a new file.** Nothing is replaced, and the name returned is the one that was written.
  claim never uses files except [io.save_new]
  claim if succeeds {
    any io.save_new(path: target) returned _ { identical(target, result) }
  }

  claim before document.encode(encoded) { identical(encoded, bench) }

  contents = document.encode(bench)
  var number = 0
  loop {
    number += 1
    path: Path = "{@path}.unsaved{number}"
    io.save_new(path, contents, wait: 1s) catch io.Error { reason: :exists, .. } { continue }
    return path
  }
}

// Returns none if the work's file has a name that can't be given another ending.
pub fn handout_path(file: cli.File) -> Path? {
  name = try file.setting().with_extension("txt")
  "{name}"
}

// Writes the handout, if that name is free or leads to an empty file or an earlier handout.
pub fn Storage.write_handout(self, path: Path, bench: Workbench) {
  // **Only the handout.** Nothing else is written, and nor is that if it's the work's own file.
  claim never uses files except [files.read, io.update]
  claim before io.update(path: target) {
    identical(target, path) and io.is_same_file(path, @path) returned false
  }

  claim before handout.text_of(written) { identical(written, bench) }
  claim if succeeds { io.update returned _ }

  // Only the names can tell that it's the work's own file while that's missing.
  if path.display() == @path.display() or io.is_same_file(path, @path) { fail KeptForWork {} }
  if io.exists(path) and io.stat(path) is none { fail BrokenLink {} }

  contents = handout.text_of(bench).into_bytes()
  io.update(path, wait: 1s, found => {
    if found is some(current) and not current.is_empty() and not handout.is_handout(current) {
      if is_work(current) { fail KeptForWork {} }
      fail NotHandout {}
    }

    contents
  })
}

fn is_work(contents: [u8]) -> Bool {
  _ = document.decode(contents) catch document.Invalid(_) { return false }
  true
}
