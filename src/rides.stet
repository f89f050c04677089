// A ride, and how far it has got toward having a driver.
import json { Json }
import unicode { name_key }
import ./drivers { Line, Room }
import ./spans { Span }

// `hours` is all the time that the driver is needed, including any wait and the way home.
pub data Request { passenger: Line, phone: Line, from: Line, to: Line, hours: Span, needs: Room }

pub type Status = waiting

pub data Ride { request: Request, status: Status = :waiting }

pub Ride is Json

// Two coordinators may take the same call. Entered twice, the journey would get two drivers.
pub fn Ride.is_same_journey(self, request: Request) -> Bool {
  @request.hours.overlaps(request.hours)
    and name_key(@request.passenger) == name_key(request.passenger)
    and name_key(@request.from) == name_key(request.from)
}
