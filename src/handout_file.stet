// Writes the handout when the student asks, and says in words what came of that.
import io
import ./storage { Storage }
import ./workbench { Workbench }

pub data Report { is_written: Bool, message: Text }

pub fn write(files: Storage, handout_path: Path?, bench: Workbench) -> Report {
  path = handout_path else return not_written("there's no name for it")
  files.write_handout(path, bench) catch e {
    return not_written(match e {
      storage.KeptForWork(_) => "it would replace the saved work in {path.display()}"
      storage.NotHandout(_) => "{path.display()} has something other than a handout in it"
      storage.BrokenLink(_) => "{path.display()} is a link that leads nowhere"
      io.Error(reason) => reason.unquoted()
    })
  }

  Report { is_written: true, message: "Handout written to {path.display()}" }
}

fn not_written(reason: Str) -> Report {
  Report { is_written: false, message: "Handout not written: {reason}" }
}
