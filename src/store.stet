// The scheme's folder. Commands take turns at it, by an flock on the folder itself, which the
// kernel releases if a command dies.
import io
import json
import ./scheme { Scheme }

const state_file = "scheme.json"

pub type Problem = not_set_up | already_set_up | damaged(json.Error)

pub fn set_up(path: Path, scheme: Scheme) {
  folder = io.Folder.open_or_create(path)
  _lock = folder.lock()
  if folder.exists(state_file) {
    folder.sync()  // The run that set it up may have been killed before its own sync.
    fail Problem.already_set_up
  }

  save(folder, scheme)
}

// Runs one command while all others wait, and returns what it has to print. The caller prints that
// after the lock is gone, so that a pager can't hold up the other coordinators.
pub fn take_turn<E>(path: Path, command: fn(edit Scheme, Moment) -> Text fails E) -> Text {
  folder = io.Folder.open_to_edit(path) catch io.Error { reason: :missing, .. } {
    fail Problem.not_set_up
  }

  _lock = folder.lock()

  // The clock is read under the lock, so time spent waiting for it counts toward deadlines.
  now = Clock.now()
  var saved = load(folder)
  var scheme = copy saved

  // Overdue business is saved by itself, so it stays done even if the command is refused.
  scheme.catch_up(now)
  commit(folder, scheme, edit saved)

  output = command(edit scheme, now)
  scheme.catch_up(now)  // The command may have made new offers possible.
  commit(folder, scheme, edit saved)
  output
}

fn commit(folder: io.Folder, scheme: Scheme, edit saved: Scheme) {
  if scheme == saved { return }
  save(folder, scheme)
  saved = scheme
}

fn load(folder: io.Folder) -> Scheme {
  contents = folder.read(state_file) catch io.Error { reason: :missing, .. } {
    fail Problem.not_set_up
  }

  // A command that was killed may have left a state that a power cut would still undo. Nobody
  // should be told anything on the strength of that.
  folder.sync()
  json.decode_saved<Scheme>(contents) catch e { fail Problem.damaged(e) }
}

fn save(folder: io.Folder, scheme: Scheme) { folder.save(state_file, json.encode(scheme)) }
