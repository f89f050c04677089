// A ride, and how far it has got toward having a driver.
import json { Json }
import time { Date }
import ./drivers { Line, Miles, Name, Room }
import ./spans { Span }
import ./spelling { is_same_spelling }
import ./uk_time { date_of }

// `hours` is all the time that the driver is needed, including any wait and the way home.
pub data Request { passenger: Line, phone: Line, from: Line, to: Line, hours: Span, needs: Room }

// No case can name two drivers.
pub type Status =
  | waiting
  | offered(driver: Name, deadline: Moment)
  | booked(driver: Name)
  // It's booked, and some command has run after its hours. That only spares it the checks on a
  // saved scheme's bookings. The clock may have been wrong, so an archived ride may still be to
  // come, and only `Ride.is_over` says whether it's over.
  | archived(driver: Name)
  | cancelled

pub Status is Json { archived as "over" }

// Why a driver who was asked isn't asked again.
pub type Pass = no_answer | declined

// Its miles are for the driver's round trip.
pub data Ride {
  request: Request,
  status: Status = :waiting,
  passes: Map<Name, Pass> = Map(),
  estimate: Miles? = none,
  real_miles: Miles? = none,
  moved_from: Span? = none,  // its hours before the latest move
}

pub Ride is Json

// Returns the driver whose time this ride takes up. An open offer counts, since it may be accepted.
pub fn Ride.holder(self) -> Name? {
  claim result == (@driver() else @asked())

  match @status {
    :offered(driver, _) | :booked(driver) | :archived(driver) => driver
    :waiting | :cancelled => none
  }
}

// Returns the driver who has agreed to this ride.
pub fn Ride.driver(self) -> Name? {
  claim if @status is :booked(name) | :archived(name) { result == name } else { result is none }

  match @status {
    :booked(driver) | :archived(driver) => driver
    :waiting | :offered(_, _) | :cancelled => none
  }
}

// Returns the driver who has this ride on offer.
pub fn Ride.asked(self) -> Name? {
  if @status is :offered(driver, _) { driver } else { none }
}

// An overnight ride belongs to this date.
pub fn Ride.pickup_date(self) -> Date { date_of(@request.hours.start) }

// A ride that has no driver is missed, and never over.
pub fn Ride.is_over(self, now: Moment) -> Bool {
  @driver() is not none and @request.hours.end <= now
}

pub fn Ride.is_coming_for(self, name: Name, now: Moment) -> Bool {
  now < @request.hours.end and @driver() == name
}

// Two coordinators may take the same call. Entered twice, the journey would get two drivers.
pub fn Ride.is_same_journey(self, request: Request) -> Bool {
  @status is not :cancelled
    and @request.hours.overlaps(request.hours)
    and is_same_spelling(@request.passenger, request.passenger)
    and is_same_spelling(@request.from, request.from)
}
