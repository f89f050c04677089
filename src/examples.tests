// Small schemes for tests. Times are in hours from 00:00 on Wednesday 2027-01-06.
import time
import ./drivers { Name, Room }
import ./rides { Request }
import ./scheme { Scheme }
import ./spans { Span }
import ./uk_time { date_of }

pub const car = Room { seats: 3, wheelchairs: 0 }
pub const van = Room { seats: 1, wheelchairs: 1 }
pub const one_seat = Room { seats: 1, wheelchairs: 0 }
pub const one_wheelchair = Room { seats: 0, wheelchairs: 1 }

pub fn at(hour: Int) -> Moment {
  (time.parse("2027-01-06T00:00:00Z") else panic("it's a valid time")) + 1h * hour
}

pub fn between(first: Int, last: Int) -> Span { Span { start: at(first), end: at(last) } }

pub fn request_for(passenger: Str, hours: Span, needs: Room) -> Request {
  Request { passenger, phone: "07", from: "Zennor", to: "Truro", hours, needs }
}

// Catches up as a command does, with outboxes that work.
pub fn catch_up_and_send(edit scheme: Scheme, now: Moment) {
  scheme.catch_up(now)
  scheme.mark_sent(Set.of(scheme.post.unsent.map(message => message.number)))
}

// Each driver has a name, a vehicle and recent miles, and is free for 100 hours.
pub fn scheme_of(drivers: [(Name, Room, u16)]) -> Scheme {
  var scheme = Scheme.new(4h)
  for (name, vehicle, miles) in drivers {
    scheme.add_driver(name, "01", vehicle)
    scheme.set_miles(name, date_of(at(0)), miles, date_of(at(0)))
    scheme.mark_free(name, [between(0, 100)], at(0))
  }

  scheme
}
