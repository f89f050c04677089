// A ride, and how far it has got toward having a driver.
import json { Json }
import unicode { name_key }
import ./drivers { Line, Name, Room }
import ./spans { Span }

// `hours` is all the time that the driver is needed, including any wait and the way home.
pub data Request { passenger: Line, phone: Line, from: Line, to: Line, hours: Span, needs: Room }

// No case can name two drivers.
pub type Status = waiting | offered(driver: Name, deadline: Moment)

// Why a driver who was asked isn't asked again.
pub type Pass = no_answer

pub data Ride { request: Request, status: Status = :waiting, passes: Map<Name, Pass> = Map() }

pub Ride is Json

// Returns the driver whose time this ride takes up. An open offer counts, since it may be accepted.
pub fn Ride.holder(self) -> Name? {
  match @status {
    :offered(driver, _) => driver
    :waiting => none
  }
}

// Two coordinators may take the same call. Entered twice, the journey would get two drivers.
pub fn Ride.is_same_journey(self, request: Request) -> Bool {
  @request.hours.overlaps(request.hours)
    and name_key(@request.passenger) == name_key(request.passenger)
    and name_key(@request.from) == name_key(request.from)
}
