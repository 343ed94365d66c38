// Changes the history's file, one run at a time, and all at once.
import file_changes { Snapshot }
import io

// Other runs that record wait until this is dropped. `io.update` won't do, since the letters have
// to be printed between the read and the save, or two runs could both print them.
pub unique type Turn {
  // This is only a lock. Rows that were added through it could be torn by a kill.
  lock: io.Appender,
  pub readonly text: Text,
}

pub fn take_turn(path: Path) -> Turn {
  // An appender would create the file.
  if not io.exists(path) { fail io.error(path, :missing) }
  lock = io.open_appender(path)
  Turn { lock, text: io.read_text(path) }
}

pub type SaveFailure = not_saved(io.Error) | not_durable(io.Error) | unknown(io.Error)

pub SaveFailure is Shown {
  fn text(self) -> Text {
    match self {
      :not_saved(cause) => "nothing was recorded: {cause}"
      :not_durable(cause) => "the rows were recorded, but may not survive a power cut: {cause}"
      :unknown(cause) => "look at the history's end to see if the rows were recorded: {cause}"
    }
  }
}

// It fails if another program, such as a spreadsheet, has changed the file during the turn.
pub fn Turn.save(self, path: Path, text: Str) {
  proved require text.starts_with(@text)

  if text == @text {
    return sync(path) catch cause { fail SaveFailure.not_saved(cause) }
  }

  Snapshot { bytes: copy @text.bytes }.replace_if_unchanged(path, text) catch cause {
    // A save's last sync comes after the new file is in place.
    found = file_changes.snapshot(path) catch _ { fail SaveFailure.unknown(cause) }
    if found.bytes is some(bytes) and bytes.starts_with(text) {
      fail SaveFailure.not_durable(cause)
    }

    fail SaveFailure.not_saved(cause)
  }
}

// An earlier run may have stopped before its rows were durable. An update that changes nothing
// syncs the file without replacing it.
fn sync(path: Path) {
  io.update(path, found => {
    bytes = found else fail io.error(path, :missing)
    copy bytes
  })
}
