// The scheme's whole state, and every way in which it can change. Nothing here uses a port.
import json { Json }
import time { Date }
import ./drivers { Driver, Line, Miles, Name, Room }
import ./spans { Span }

pub type AnswerTime = Duration where it >= 1s, "has to be 1s or more"

pub type Scheme {
  pub readonly answer_time: time.Seconds,
  pub readonly drivers: Map<Name, Driver> = Map(),
}

pub Scheme is Json { is_saved = true }

// Why a change wasn't made.
pub type Refusal = unknown_driver(Name) | name_taken(Name) | miles_in_future

pub fn Scheme.new(answer_time: AnswerTime) -> Scheme { Scheme { answer_time } }

pub fn Scheme.driver(self, name: Name) -> read Driver {
  @drivers.get(name) else fail Refusal.unknown_driver(name)
}

pub fn Scheme.add_driver(edit self, name: Name, phone: Line, vehicle: Room) {
  if @drivers.has(name) { fail Refusal.name_taken(name) }
  @drivers[name] = Driver { phone, vehicle }
}

pub fn Scheme.change_driver(edit self, name: Name, phone: Line, vehicle: Room) {
  @drivers[name] = Driver { ..@driver(name), phone, vehicle }
}

// Replaces any figure for that day, so a mistake can be corrected, and a repeat does no harm.
pub fn Scheme.set_miles(edit self, name: Name, date: Date, miles: Miles, today: Date) {
  var driver = copy @driver(name)
  if date.is_after(today) { fail Refusal.miles_in_future }
  driver.miles_by_day[date] = miles
  @drivers[name] = driver
}

pub fn Scheme.mark_free(edit self, name: Name, spans: [Span]) {
  var driver = copy @driver(name)
  for span in spans { driver.free.add(span) }
  @drivers[name] = driver
}

pub fn Scheme.mark_busy(edit self, name: Name, spans: [Span]) {
  var driver = copy @driver(name)
  for span in spans { driver.free.remove(span) }
  @drivers[name] = driver
}
