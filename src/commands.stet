// The command line, and what each command does to the scheme and prints.
import cli
import time { Date }
import ./drivers { Driver, Line, Miles, Name, Room, miles_text }
import ./reports
import ./rides { Request, Ride }
import ./scheme { AnswerTime, Refusal, Scheme }
import ./spans { Span }
import ./statement { PenceAMile, Period }
import ./uk_time { ClockRange, date_of, days_after, span_text }

pub type Command =
  | init(Setup)  // set up a scheme in the folder
  | add_driver(name: Name, NewDriver)  // enter a driver
  | change_driver(name: Name, DriverChange)  // change a driver's phone or vehicle
  | miles(name: Name, date: Date, miles: Miles)  // set a day's miles that weren't on a ride
  | free(name: Name, date: Date, hours: ClockRange, Repeat, Freeing)  // add a driver's free hours
  | busy(name: Name, date: Date, hours: ClockRange, Repeat)  // add a driver's busy hours
  | request(date: Date, hours: ClockRange, NewRide)  // enter a ride
  | accept(ride: RideNumber, name: Name)  // a driver accepts an offer
  | decline(ride: RideNumber, name: Name)  // a driver refuses an offer, or gives a ride back
  | assign(ride: RideNumber, name: Name)  // book a driver who said yes on the phone
  | move(ride: RideNumber, date: Date, hours: ClockRange)  // give a ride new hours
  | cancel(ride: RideNumber, Cancelling)  // call a ride off
  | estimate(ride: RideNumber, miles: Miles)  // set a ride's estimated miles
  | drove(ride: RideNumber, miles: Miles)  // set the real miles of a ride that's over
  | expire  // move overdue offers on, as every command does first
  | sheet(date: Date?)  // print the day sheet, for today by default
  | calls  // list the rides that need a phone call
  | driver(name: Name)  // show one driver
  | drivers  // list the drivers
  | statement(Period, Paying)  // print what each driver is owed for their rides

pub data Setup {
  answer_time: AnswerTime = 4h,  // how long a driver has to answer an offer
}

pub data NewDriver {
  phone: Line,
  seats: u8,            // seats for passengers
  wheelchairs: u8 = 0,  // passengers who can stay in their wheelchairs, on top of the seats
}

pub data DriverChange { phone: Line?, seats: u8?, wheelchairs: u8? }

pub data NewRide {
  passenger: Line,
  phone: Line,
  from: Line,
  to: Line,
  seats: u8?,           // seats needed (by default 1, or none if there's a wheelchair)
  wheelchairs: u8 = 0,  // passengers who stay in their wheelchairs
  miles: Miles?,        // an estimate of the driver's round trip
}

pub data Repeat {
  days: DayCount = 1,    // the same hours on N days in a row
  weeks: WeekCount = 1,  // and all of that for N weeks
}

pub data Freeing {
  clear_busy: Bool,  // free these hours even where they were entered as busy
}

pub data Cancelling {
  not_driven: Bool,  // cancel it even if it's over, which removes its driver from the record
}

pub data Paying {
  pence: PenceAMile = 45,  // what a mile is paid, on this statement
}

pub type RideNumber = Size where it >= 1
pub type DayCount = Int where 1 <= it <= 366
pub type WeekCount = Int where 1 <= it <= 53

pub Command is cli.Cli
pub DriverChange is cli.Cli

pub NewRide is cli.Cli {
  passenger as "--passenger NAME", from as "--from PLACE", to as "--to PLACE"
}

pub Repeat is cli.Cli
pub Freeing is cli.Cli
pub Cancelling is cli.Cli
pub Paying is cli.Cli
pub Setup is cli.Cli
pub NewDriver is cli.Cli

// Of the room and the free hours that the ride needs, the driver still has all that they had.
spec fn gives_up_nothing(was: Driver, driver: Driver, ride: Ride) -> Bool {
  needs = ride.request.needs
  driver.vehicle.seats >= min(needs.seats, was.vehicle.seats)
    and driver.vehicle.wheelchairs >= min(needs.wheelchairs, was.vehicle.wheelchairs)
    and every moment: Moment {
      if ride.request.hours.has(moment) and was.free.has(moment) { driver.free.has(moment) }
    }
}

pub fn run(command: Command, edit scheme: Scheme, now: Moment) -> Text {
  proved require scheme.is_caught_up(now)
  spec was = old scheme

  // No command takes away what a coming ride needs of its driver, whatever the clock said earlier.
  claim every ride in was.rides {
    if ride.driver() is some(name) and now < ride.request.hours.end {
      gives_up_nothing(was.drivers[name], scheme.drivers[name], ride)
    }
  }

  // And its driver can always give it back.
  claim if command is :decline(number, name)
      and was.rides.get(number - 1) is some(ride)
      and ride.driver() == name
      and now < ride.request.hours.end {
    succeeds and scheme.rides[number - 1].driver() is none
  }

  // A ride that's over keeps its driver, unless it's cancelled with --not-driven.
  claim every index, ride in was.rides {
    if ride.driver() is some(name) and ride.request.hours.end <= now {
      scheme.rides[index].driver() == name
        or (command is :cancel(number, cancelling)
          and number == index + 1
          and cancelling.not_driven)
    }
  }

  // Only `move` changes what was asked for, and only that ride's hours.
  claim every index, ride in was.rides {
    request = scheme.rides[index].request
    request == ride.request
      or (command is :move(number, _, _)
        and number == index + 1
        and request == Request { ..ride.request, hours: request.hours })
  }

  // No passenger loses their driver by a move, and no ride its miles.
  claim if command is :move(_, _, _) {
    every index, ride in was.rides {
      scheme.rides[index].driver() == ride.driver()
        and scheme.rides[index].estimate == ride.estimate
        and scheme.rides[index].real_miles == ride.real_miles
    }
  }

  // Nobody is left expecting a ride at its old time.
  claim every index, ride in was.rides {
    if ride.holder() is some(name) and scheme.rides[index].request.hours != ride.request.hours {
      scheme.post.owes(name, index)
    }
  }

  // Only --clear-busy removes busy hours, and only that driver's.
  claim every name, driver in was.drivers {
    (command is :free(freed, _, _, _, freeing) and freed == name and freeing.clear_busy)
      or every moment: Moment {
        if driver.busy.has(moment) { scheme.drivers[name].busy.has(moment) }
      }
  }

  match command {
    :init(_) => panic("init has no scheme to run on, so main handles it")
    :add_driver(name, new) => {
      scheme.add_driver(name, new.phone, Room { seats: new.seats, wheelchairs: new.wheelchairs })
      "Added {name}.\n"
    }
    :change_driver(name, change) => {
      driver = copy scheme.driver(name)
      phone = change.phone else driver.phone
      vehicle = Room {
        seats: change.seats else driver.vehicle.seats,
        wheelchairs: change.wheelchairs else driver.vehicle.wheelchairs,
      }

      scheme.change_driver(name, phone, vehicle, now)
      "{name} is on {phone}, and has room for {vehicle}.\n"
    }
    :miles(name, date, miles) => {
      today = date_of(now)
      scheme.set_miles(name, date, miles, today)
      "{name}'s recent mileage is {scheme.mileage(today)[name]}.\n"
    }
    :free(name, date, hours, repeat, freeing) => {
      spans = repeat.spans(date, hours)
      scheme.mark_free(name, spans, now, freeing.clear_busy)
      "{name} is free {repeats_text(spans)}.\n{reports.still_busy(scheme.driver(name), spans)}"
    }
    :busy(name, date, hours, repeat) => {
      spans = repeat.spans(date, hours)
      scheme.mark_busy(name, spans, now)
      "{name} is busy {repeats_text(spans)}.\n"
    }
    :request(date, hours, new) => {
      index = scheme.add_ride(new.request(hours.on(date)), now, new.miles)
      outcome(edit scheme, index, now)
    }
    :accept(ride, name) => {
      scheme.accept(ride - 1, name, now)
      outcome(edit scheme, ride - 1, now)
    }
    :decline(ride, name) => {
      scheme.decline(ride - 1, name, now)
      outcome(edit scheme, ride - 1, now)
    }
    :assign(ride, name) => {
      scheme.assign(ride - 1, name, now)
      outcome(edit scheme, ride - 1, now)
    }
    :move(ride, date, hours) => {
      scheme.move_ride(ride - 1, hours.on(date), now)
      outcome(edit scheme, ride - 1, now)
    }
    :cancel(ride, cancelling) => {
      scheme.cancel(ride - 1, now, cancelling.not_driven)
      outcome(edit scheme, ride - 1, now)
    }
    :estimate(ride, miles) => {
      scheme.set_estimate(ride - 1, miles)
      "Ride {ride}: about {miles_text(miles)}.\n"
    }
    :drove(ride, miles) => {
      name = scheme.set_real_miles(ride - 1, miles, now)
      "Ride {ride}: {name} drove {miles_text(miles)}.\n"
    }
    :expire => ""
    :sheet(date) => reports.day_sheet(scheme, date else date_of(now))
    :calls => reports.call_list(scheme, now)
    :driver(name) => reports.driver_page(scheme, name, now)
    :drivers => reports.driver_list(scheme, now)
    :statement(period, paying) => reports.mileage_statement(scheme, period, paying.pence, now)
  }
}

// Says where a ride stands once the next driver, if one is needed, has been asked.
fn outcome(edit scheme: Scheme, index: Size, now: Moment) -> Text {
  scheme.catch_up(now)
  reports.ride_line(scheme, index)
}

fn NewRide.request(self, hours: Span) -> Request {
  // The ride needs all the room that was asked for.
  claim result.needs.wheelchairs == @wheelchairs
  claim if @seats is some(seats) { result.needs.seats == seats }

  usual_seats: u8 = if @wheelchairs == 0 { 1 } else { 0 }
  needs = Room { seats: @seats else usual_seats, wheelchairs: @wheelchairs }
  Request { passenger: @passenger, phone: @phone, from: @from, to: @to, hours, needs }
}

fn Repeat.spans(self, first: Date, hours: ClockRange) -> List<Span> {
  var offsets = Set<Int>()
  for week in 0..@weeks {
    for day in 0..@days { offsets.add(7 * week + day) }
  }

  offsets.keys().map(offset => hours.on(days_after(first, offset)))
}

fn repeats_text(spans: [Span]) -> Text {
  first = span_text(spans[0])
  if spans.size == 1 {
    first
  } else {
    "{first}, and on {(spans.size - 1).with_noun("more day", "more days")}"
  }
}

pub fn explain(refusal: Refusal) -> Text {
  match refusal {
    :unknown_driver(name) => "there is no driver called {name}"
    :name_taken(name) => "there is already a driver called {name}"
    :miles_in_future => "miles can't be entered for a day that hasn't come"
    :in_the_past => "that time has already passed"
    :already_entered(index) => "that journey is already entered, as ride {index + 1}"
    :unknown_ride(index) => "there is no ride {index + 1}"
    :too_late(name, index) => "too late: the offer of ride {index + 1} to {name} has run out"
    :not_offered(name, index) => "ride {index + 1} isn't on offer to {name}"
    :is_booked(name, index) => "{name} is booked for ride {index + 1}, and has to decline it first"
    :is_over(index) => "ride {index + 1} is over"
    :needs_not_driven(index) =>
      "ride {index + 1} is over: if it wasn't driven, cancel it with --not-driven"
    :not_over(index) => "ride {index + 1} hasn't been driven"
    :is_cancelled(index) => "ride {index + 1} is cancelled"
    :clash(name, index) => "{name} has ride {index + 1} at that time"
    :no_room(name, index) => "{name}'s vehicle doesn't have the room that ride {index + 1} needs"
  }
}
