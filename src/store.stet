// What a command reads from the scheme's folder and writes to it, and in what order.
import io
import json
import ./letters
import ./locked { LockedFolder }
import ./post { Message }
import ./scheme { Scheme }

const state_file = "scheme.json"

pub type Problem = not_set_up | already_set_up | damaged(json.Error) | out_of_numbers

// What a command that was done has to say. Any delays are of messages, which the next command will
// try again.
pub data Outcome { output: Text, delays: List<io.Error> = [] }

pub fn set_up(path: Path, scheme: Scheme) {
  // An existing scheme is never replaced, as the look and the save are under the same lock.
  claim io.Folder.lock.calls.size <= 1
  claim before save(_, _) {
    last LockedFolder.exists(_, name) returned false and name == state_file
  }

  folder = LockedFolder.open(path, create: true)
  if folder.exists(state_file) {
    folder.sync()  // The run that set it up may have been killed before its own sync.
    fail Problem.already_set_up
  }

  save(folder, scheme)
}

spec fn has_been_on_disk(scheme: Scheme) -> Bool {
  (any load(_) returned loaded { identical(loaded, scheme) })
    or any save(_, written) returned _ { identical(written, scheme) }
}

// Runs one command while all others wait, and returns what it has to print. The caller prints that
// after the lock is gone, so that a pager can't hold up the other coordinators.
pub fn take_turn<E>(path: Path, command: fn(edit Scheme, Moment) -> Text fails E) -> Outcome {
  // The state and the clock are only read once the lock has been taken.
  claim before load(_) { io.Folder.lock returned _ }
  claim before Clock.now() { io.Folder.lock returned _ }

  // It's only taken once, so the lock that the save is under has been held since the load.
  claim io.Folder.lock.calls.size <= 1

  // The clock is read once, and all that had fallen due by then is done in what's saved.
  claim Clock.now.calls.size <= 1
  claim before commit(_, scheme, _) { last Clock.now() returned now and scheme.is_caught_up(now) }

  // A save is only skipped for a scheme that this command has read from the file or written to it.
  claim before save_if_changed(_, _, saved) { has_been_on_disk(saved) }

  folder = LockedFolder.open(path) catch io.Error { reason: :missing, .. } {
    fail Problem.not_set_up
  }

  // The clock is read under the lock, so time spent waiting for it counts toward deadlines.
  now = Clock.now()
  var saved = load(folder)
  var scheme = copy saved

  // Overdue business is saved by itself, so it stays done even if the command is refused.
  scheme.catch_up(now)
  _ = commit(folder, edit scheme, edit saved)  // The second commit reports any delay that lasts.

  output = command(edit scheme, now)
  scheme.catch_up(now)  // The command may have made new offers possible.
  Outcome { output, delays: commit(folder, edit scheme, edit saved) }
}

// Saves the scheme, and only then writes the messages that it owes. It fails if the scheme isn't
// saved. One driver's broken outbox mustn't stop the rest, so it returns any later trouble instead.
fn commit(folder: LockedFolder, edit scheme: Scheme, edit saved: Scheme) -> List<io.Error> {
  claim before deliver(_, told, _) { last save_if_changed(scheme: told) returned _ }
  claim if succeeds {
    any save_if_changed(_, kept, _) returned _ { identical(kept, old scheme) }
  }

  claim identical(scheme.rides, (old scheme).rides)
    and identical(scheme.drivers, (old scheme).drivers)

  // Every message is tried, and any that isn't written is reported.
  claim if succeeds {
    every owed in (old scheme).post.unsent {
      (any deliver(_, _, message) returned _ { message == owed })
        or (not result.is_empty() and deliver(message: owed) called)
    }
  }

  // A message is only crossed off once it has been written.
  claim before Scheme.mark_sent(_, numbers) {
    every number in numbers {
      any deliver(_, _, message) returned _ { message.number == number }
    }
  }

  save_if_changed(folder, scheme, edit saved)

  var sent = Set<Int>(), delays = List<io.Error>()
  for message in scheme.post.unsent {
    deliver(folder, scheme, message) catch e {
      delays.push(e)
      continue
    }

    sent.add(message.number)
  }

  scheme.mark_sent(sent)
  save_if_changed(folder, scheme, edit saved) catch e { delays.push(e) }
  delays
}

fn deliver(folder: LockedFolder, scheme: Scheme, message: Message) {
  // A booking only goes to the ride's own driver.
  proved require if message.news is :booked {
    scheme.rides.get(message.ride)?.driver() == message.driver
  }

  // Nothing but that message's letter is written, and only in its driver's outbox.
  claim before LockedFolder.save(_, name, contents) {
    name == "outbox/{message.driver}/{letters.file_name(message)}"
      and contents == letters.letter(scheme, message).bytes
  }

  outbox = "outbox/{message.driver}"
  folder.make_folders(outbox)
  folder.save("{outbox}/{letters.file_name(message)}", letters.letter(scheme, message))
}

fn save_if_changed(folder: LockedFolder, scheme: Scheme, edit saved: Scheme) {
  claim if succeeds {
    scheme == old saved or any save(_, written) returned _ { identical(written, scheme) }
  }

  if scheme == saved { return }
  save(folder, scheme)
  saved = scheme
}

fn load(folder: LockedFolder) -> Scheme {
  contents = folder.read(state_file) catch io.Error { reason: :missing, .. } {
    fail Problem.not_set_up
  }

  // A command that was killed may have left a state that a power cut would still undo. Nobody
  // should be told anything on the strength of that.
  folder.sync()
  scheme = json.decode_saved<Scheme>(contents) catch e { fail Problem.damaged(e) }
  if not scheme.post.has_numbers_left() { fail Problem.out_of_numbers }
  scheme
}

fn save(folder: LockedFolder, scheme: Scheme) { folder.save(state_file, json.encode(scheme)) }
