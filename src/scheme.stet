// The scheme's whole state, and every way in which it can change. Nothing here uses a port.
import json { Json }
import time { Date }
import ./drivers { Driver, Line, Miles, Name, Room }
import ./rides { Request, Ride }
import ./spans { Span }

pub type AnswerTime = Duration where it >= 1s, "has to be 1s or more"

pub type Scheme {
  pub readonly answer_time: time.Seconds,
  pub readonly drivers: Map<Name, Driver> = Map(),
  // Rides are never removed. People know each by its number, which is its index plus one.
  pub readonly rides: List<Ride> = [],
}

pub Scheme is Json { is_saved = true }

// Why a change wasn't made.
pub type Refusal =
  | unknown_driver(Name)
  | name_taken(Name)
  | miles_in_future
  | in_the_past
  | already_entered(index: Size)

pub fn Scheme.new(answer_time: AnswerTime) -> Scheme { Scheme { answer_time } }

pub fn Scheme.driver(self, name: Name) -> read Driver {
  @drivers.get(name) else fail Refusal.unknown_driver(name)
}

pub fn Scheme.add_driver(edit self, name: Name, phone: Line, vehicle: Room) {
  if @drivers.has(name) { fail Refusal.name_taken(name) }
  @drivers[name] = Driver { phone, vehicle }
}

pub fn Scheme.change_driver(edit self, name: Name, phone: Line, vehicle: Room) {
  @drivers[name] = Driver { ..@driver(name), phone, vehicle }
}

// Replaces any figure for that day, so a mistake can be corrected, and a repeat does no harm.
pub fn Scheme.set_miles(edit self, name: Name, date: Date, miles: Miles, today: Date) {
  var driver = copy @driver(name)
  if date.is_after(today) { fail Refusal.miles_in_future }
  driver.miles_by_day[date] = miles
  @drivers[name] = driver
}

pub fn Scheme.mark_free(edit self, name: Name, spans: [Span]) {
  var driver = copy @driver(name)
  for span in spans { driver.free.add(span) }
  @drivers[name] = driver
}

pub fn Scheme.mark_busy(edit self, name: Name, spans: [Span]) {
  var driver = copy @driver(name)
  for span in spans { driver.free.remove(span) }
  @drivers[name] = driver
}

// Returns the new ride's index.
pub fn Scheme.add_ride(edit self, request: Request, now: Moment) -> Size {
  if request.hours.end <= now { fail Refusal.in_the_past }
  if @rides.find_where(ride => ride.is_same_journey(request)) is some(index) {
    fail Refusal.already_entered(index)
  }

  @rides.push(Ride { request })
  @rides.size - 1
}
