// When the work is written, and where it goes if that fails. In the order of a run:
//
// 1. `save_at_start` creates a new file.
// 2. `save` writes any edit, and watches the file. The view calls it after every `interval`, before
//    Ctrl-Z and for W.
// 3. `save_at_end` keeps edited work, however the program was left.
import io
import system
import ./document
import ./editor { Editor }
import ./storage { Storage }

pub const interval = 250ms

pub type Status = saved | changed_elsewhere | failed(Text)

pub type Saver { pub readonly storage: Storage, pub readonly status: Status = :saved }

pub fn Saver.new(take storage: Storage) -> Saver { Saver { storage } }

// Call this only once nothing else can stop the start, so that a failed one creates no file.
pub fn Saver.save_at_start(edit self, editor: Editor) { @storage.save(editor.bench) }

// A failure only sets `status`. The student can go on working, and the next call tries again.
pub fn Saver.save(edit self, editor: Editor, overwrites: Bool = false) {
  claim if @status is :saved { Storage.save returned _ }

  // Edited work is unsaved again once its file has been removed or changed.
  if editor.is_edited { @storage.recheck() }

  @status = :saved
  @storage.save(editor.bench, overwrites) catch e {
    @status = match e {
      storage.ChangedElsewhere(_) => :changed_elsewhere
      io.Error(reason) => :failed("{reason}")
    }
  }
}

// Returns false, and says where the work is instead, if edits can't be saved in its own file.
pub fn Saver.save_at_end(edit self, editor: Editor) -> Bool {
  // **Never lost.** Edited work is saved, or else goes to a new file, or only failing that is
  // printed.
  claim if result {
    not editor.is_edited or Storage.save returned _
  } else {
    Storage.save_beside returned _ or Console.print called
  }

  claim before Console.print(_) { Storage.save_beside failed _ }

  if not editor.is_edited { return true }

  @save(editor)
  reason: LogLine = match @status {
    :saved => return true
    :changed_elsewhere => "something else changed the file"
    :failed(problem) => "{system.unquoted_line(problem)}"
  }

  path = @storage.save_beside(editor.bench.value) catch io.Error(_) {
    Console.print(document.encode(editor.bench.value))
    Log.line("sounds: the work isn't saved, so it's printed above: {reason}")
    return false
  }

  name = system.unquoted_line(path.display().trim_prefix("./"))
  Log.line("sounds: the work is kept in {name} instead: {reason}")
  false
}
