// The command line, and what each command does to the scheme and prints.
import cli
import ./drivers { Line, Name, Room }
import ./reports
import ./scheme { AnswerTime, Refusal, Scheme }

pub type Command =
  | init(Setup)                        // set up a scheme in the folder
  | add_driver(name: Name, NewDriver)  // enter a driver
  | drivers                            // list the drivers

pub data Setup {
  answer_time: AnswerTime = 4h,  // how long a driver has to answer an offer
}

pub data NewDriver {
  phone: Line,
  seats: u8,            // seats for passengers
  wheelchairs: u8 = 0,  // passengers who can stay in their wheelchairs, on top of the seats
}

pub Command is cli.Cli
pub Setup is cli.Cli
pub NewDriver is cli.Cli

pub fn run(command: Command, edit scheme: Scheme, _now: Moment) -> Text {
  match command {
    :init(_) => panic("init has no scheme to run on, so main handles it")
    :add_driver(name, new) => {
      scheme.add_driver(name, new.phone, Room { seats: new.seats, wheelchairs: new.wheelchairs })
      "Added {name}.\n"
    }
    :drivers => reports.driver_list(scheme)
  }
}

pub fn explain(refusal: Refusal) -> Text {
  match refusal {
    :unknown_driver(name) => "there is no driver called {name}"
    :name_taken(name) => "there is already a driver called {name}"
  }
}
