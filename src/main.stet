// rides: offers each village ride to one volunteer driver after another.
import cli
import io
import settings
import system
import unix { ProcessControl }
import ./commands { Command }
import ./locked
import ./scheme { Refusal, Scheme }
import ./store
import ./uk_time { BadTime }

// Offers each village ride to one volunteer driver after another.
data Options {
  dir: cli.File?,  // the scheme's folder, in place of RIDES_DIR
  command: Command,
}

Options is cli.Cli { dir as "--dir FOLDER", command as "COMMAND" }

const refused: u8 = 1
const bad_usage: u8 = 2
const file_trouble: u8 = 3
const done_with_trouble: u8 = 4

// Every command first catches up, to the time that it read under the lock.
claim before commands.run(_, scheme, now) {
  scheme.is_caught_up(now) and last Clock.now() returned clock and clock == now
}

// The claims in store cover all that's written, since there's no way round them.
claim never uses locked.LockedFolder.save except [store.save, store.deliver]
claim never uses store.deliver except [store.commit]
claim never uses store.commit except [store.take_turn]
claim never uses store.save except [store.set_up, store.save_if_changed]
claim never uses Scheme.mark_sent except [store.commit]

// Catching up moves offers on, but undoes nothing that a command entered.
spec fn keeps_what_was_entered(left: Scheme, kept: Scheme) -> Bool {
  identical(kept.drivers, left.drivers)
    and kept.rides.size == left.rides.size
    and every index, ride in left.rides {
      kept.rides[index].request == ride.request
        and kept.rides[index].estimate == ride.estimate
        and kept.rides[index].real_miles == ride.real_miles
        and kept.rides[index].moved_from == ride.moved_from
        and kept.rides[index].driver() == ride.driver()
        and (kept.rides[index].status is :cancelled) == (ride.status is :cancelled)
    }
}

fn run(folder: Path, command: Command) -> store.Outcome {
  // A command is only reported as done once it has been saved.
  claim if succeeds {
    after commands.run(_, _, _) returned _ { store.commit returned _ }
  }

  claim before store.commit(_, kept, _) {
    every commands.run(_, left, _) returned _ { keeps_what_was_entered(left, kept) }
  }

  if command is :init(setup) {
    store.set_up(folder, Scheme.new(setup.answer_time))
    return store.Outcome { output: "The scheme is set up.\n" }
  }

  store.take_turn(folder, (edit scheme, now) => commands.run(command, edit scheme, now))
}

fn complain(exit_code: u8, message: Str) -> u8 {
  io.report(exit_code, "rides: {system.unquoted_line(message)}")
}

fn report_problem(problem: store.Problem) -> u8 {
  match problem {
    :not_set_up => complain(bad_usage, "that folder has no scheme: check it, or run rides init")
    :already_set_up => complain(refused, "that folder already has a scheme")
    :damaged(why) => report_damage("{why}")
    :out_of_numbers => report_damage("post.last_number is too large")
  }
}

fn report_damage(why: Str) -> u8 {
  complain(file_trouble, "scheme.json is damaged, and was left alone: {why}")
}

fn main() -> u8 {
  options = cli.read<Options>("rides") catch e { return cli.report(e) }

  // There's no default, because a folder for each coordinator would split the scheme.
  folder = options.dir?.path()
    else settings.path("RIDES_DIR")
    else return complain(bad_usage, "name the scheme's folder, with --dir or RIDES_DIR")

  // Coordinators share the files through their group, and passengers' addresses are kept from
  // everyone else, whatever umask each of them has.
  _ = ProcessControl.umask(0o007)

  outcome = run(folder, options.command) catch e {
    return match e {
      Refusal(refusal) => complain(refused, commands.explain(refusal))
      BadTime(bad) => complain(bad_usage, bad.text())
      store.Problem(problem) => report_problem(problem)
      io.Error(error) => complain(file_trouble, error.unquoted())
    }
  }

  var exit_code: u8 = 0
  for delay in outcome.delays {
    exit_code =
      complain(done_with_trouble, "done, but a message will be tried again: {delay.unquoted()}")
  }

  io.write_stdout(outcome.output) catch e {
    return complain(done_with_trouble, "done, but the output was lost: {e}")
  }

  exit_code
}
