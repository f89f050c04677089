// The scheme's whole state, the rules that it always keeps, and ways to look at it. The ways in
// which it can change are in its parts, in scheme/. Nothing in any of them uses a port.
part scheme/driver_changes, scheme/ride_changes, scheme/catching_up
part scheme/before_and_after, proofs/turns

import json { Json }
import time { Date }
import ./drivers { Driver, Line, Miles, Name, Room }
import ./mileage { count_ride, is_recent_mileage, miles_on_rides, miles_that_count, recent_mileage }
import ./post { Post }
import ./rides { Pass, Request, Ride }
import ./spans { Hours, Span }
import ./uk_time { date_of }

pub type AnswerTime = Duration where it >= 1s, "has to be 1s or more"

pub type Scheme {
  pub readonly answer_time: time.Seconds,
  pub readonly drivers: Map<Name, Driver> = Map(),
  // Rides are never removed. People know each by its number, which is its index plus one.
  pub readonly rides: List<Ride> = [],
  pub readonly post: Post = Post.new(),
}
  claim @answer_time >= 1s, "the answer time is under a second"

  // Whoever is offered or booked for a ride has the seats and the wheelchair room for it. Once it's
  // archived they may not, and `change_driver` says what they have to keep.
  claim every ride in @rides {
    if ride.status is :offered(name, _) | :booked(name) {
      @drivers.get(name) is some(driver)
        and ride.request.needs.seats <= driver.vehicle.seats
        and ride.request.needs.wheelchairs <= driver.vehicle.wheelchairs
    }
  },
    "a ride's driver is unknown, or doesn't have room for it"

  // They have no other ride at that time, whether it's on offer, booked or archived.
  // allow(slow-guard): only rides that aren't archived are compared with the rest.
  claim every index, ride in @rides {
    if ride.status is :offered(name, _) | :booked(name) {
      every other_index, other in @rides {
        other.request.hours.end <= ride.request.hours.start
          or ride.request.hours.end <= other.request.hours.start
          or other_index == index
          or not (other.status is :offered(holder, _) | :booked(holder) | :archived(holder)
            and holder == name)
      }
    }
  },
    "a driver has two rides at once"

  // An offer lies within the driver's free hours, and ends by the pickup.
  claim every ride in @rides {
    if ride.status is :offered(name, deadline) {
      deadline <= ride.request.hours.start
        and @drivers.get(name) is some(driver)
        and driver.free.covers(ride.request.hours)
    }
  },
    "an offer is outside its driver's free hours, or outlasts the pickup"

  claim every ride in @rides {
    if ride.status is :offered(name, _) {
      @drivers.get(name) is some(driver) and not driver.busy.overlaps(ride.request.hours)
    }
  },
    "an offer overlaps its driver's busy hours"

  // The day sheet can still name an archived ride's driver.
  claim every ride in @rides {
    if ride.status is :archived(name) { @drivers.has(name) }
  },
    "a past ride's driver is unknown"

  // So a ride's next driver is never paid for the last one's miles.
  claim every ride in @rides {
    ride.real_miles is none or ride.status is :booked(_) | :archived(_)
  },
    "a ride has real miles, but no driver"

  claim every message in @post.unsent {
    message.ride < @rides.size and @drivers.has(message.driver)
  },
    "a message names an unknown ride or driver"

  // Whatever a driver is about to be told is true. So only a ride's own driver gets its booking.
  claim every message in @post.unsent {
    @rides.get(message.ride) is some(ride) and match message.news {
      :offer(deadline) => ride.status == :offered(message.driver, deadline)
      :booked => ride.driver() == message.driver
      :declined | :expired | :withdrawn | :cancelled => ride.holder() != message.driver
    }
  },
    "a message says something that isn't so"

  // No ride is removed, and what was asked for never changes, except for a moved ride's hours.
  claim every method { keeps_all_but_hours((old self).rides, @rides) }
  claim every method except [move_ride] { keeps_requests((old self).rides, @rides) }

  // Only these give a ride a driver or take one away, and the public ones each say when they do.
  claim every method except [accept, assign, decline, cancel, place_driver] {
    keeps_drivers((old self).rides, @rides)
  }

  // Only `catch_up` and its two helpers ask a driver, and it says whom it asks.
  claim every method except [catch_up, offer_all_waiting, offer] {
    asks_nobody_new((old self).rides, @rides)
  }

  // Only `catch_up` and its helpers set a deadline, and nothing changes the time that it allows.
  claim every method except [
    catch_up,
    offer_all_waiting,
    offer,
    expire_and_archive,
    extend_if_unsent,
  ] { sets_no_deadline((old self).rides, @rides) }
  claim every method { @answer_time == (old self).answer_time }

  // Only these end an offer, and the public ones say which.
  claim every method except [
    accept,
    decline,
    assign,
    move_ride,
    cancel,
    change_driver,
    mark_busy,
    catch_up,
    expire_and_archive,
    expire_if_overdue,
    replace_driver,
    place_driver,
    withdraw,
    withdraw_during,
  ] {
    every index in 0..@rides.size { keeps_offer((old self).rides, @rides, index) }
  }

  // Only `cancel` calls a ride off, and nothing brings one back.
  claim every method except [cancel] { keeps_cancellations((old self).rides, @rides) }

  // A driver only loses their turn by declining, or when `catch_up` finds their offer overdue.
  // They only get it back if the ride moves.
  claim every method except [decline, move_ride, catch_up, expire_and_archive, expire_if_overdue] {
    keeps_passes((old self).rides, @rides)
  }

  // The rules on room and clashes let off an archived ride, so only `catch_up` archives one.
  claim every method except [catch_up, expire_and_archive, archive_if_over] {
    archives_no_ride((old self).rides, @rides)
  }

  // Two archived rides aren't compared on reading, but may still be to come.
  claim every method {
    if has_no_double_booking((old self).rides) { has_no_double_booking(@rides) }
  }

  // Whoever gains or loses a ride, or whose offer becomes a booking, is owed a message about it.
  claim every method { tells_of_changes(old self, self) }

  // So is whoever had a ride or its offer when its hours changed.
  claim every method { tells_of_moves(old self, self) }

  // A ride remembers the hours that it last had, for its letters to give.
  claim every method { remembers_moves((old self).rides, @rides) }

  // A message is owed until it has been sent, though later news may take its place.
  claim every method except [mark_sent] { keeps_owing((old self).post, @post) }

  // An estimate only changes when a coordinator enters one.
  claim every method except [set_estimate] { keeps_estimates((old self).rides, @rides) }

  // So do real miles, except that they go when the ride loses its driver.
  claim every method except [set_real_miles] { keeps_real_miles((old self).rides, @rides) }

  // Vehicles, miles and hours only change when a coordinator enters them. `replace_driver` is
  // private, and the methods that call it answer for what they pass.
  claim every method except [change_driver, replace_driver] {
    keeps_vehicles((old self).drivers, @drivers)
  }
  claim every method except [set_miles, replace_driver] {
    keeps_miles((old self).drivers, @drivers)
  }
  claim every method except [mark_free, mark_busy, replace_driver] {
    keeps_hours((old self).drivers, @drivers)
  }

pub Scheme is Json { is_saved = true }

// Why a change wasn't made.
pub type Refusal =
  | unknown_driver(Name)
  | name_taken(Name)
  | miles_in_future
  | in_the_past
  | already_entered(index: Size)
  | unknown_ride(index: Size)
  | too_late(Name, index: Size)
  | not_offered(Name, index: Size)
  | is_booked(Name, index: Size)
  | is_over(index: Size)
  | needs_not_driven(index: Size)
  | not_over(index: Size)
  | is_cancelled(index: Size)
  | clash(Name, index: Size)
  | no_room(Name, index: Size)

pub fn Scheme.new(answer_time: AnswerTime) -> Scheme { Scheme { answer_time } }

pub fn Scheme.driver(self, name: Name) -> read Driver {
  @drivers.get(name) else fail Refusal.unknown_driver(name)
}

pub fn Scheme.ride(self, index: Size) -> read Ride {
  if index >= @rides.size { fail Refusal.unknown_ride(index) }
  @rides[index]
}

pub fn Scheme.mileage(self, today: Date) -> Map<Name, Int> {
  claim is_recent_mileage(result, @drivers, @rides, today)

  recent_mileage(@drivers, @rides, today)
}

// The earliest pickup has the first pick, and then the lowest number.
spec fn goes_before(rides: [Ride], first: Int, second: Int) -> Bool {
  ours = rides.get(first) else return false
  theirs = rides.get(second) else return false
  ours.request.hours.start < theirs.request.hours.start
    or (ours.request.hours.start == theirs.request.hours.start and first < second)
}

// Returns the indexes of the wanted rides, by pickup and then number.
pub fn Scheme.in_time_order(self, is_wanted: fn(Ride) -> Bool) -> List<Size> {
  claim every index in result { index < @rides.size and is_wanted(@rides[index]) }
  claim every index, ride in @rides {
    if is_wanted(ride) { result.has(index) }
  }

  claim is_permutation(result, range_list(0, @rides.size).filter(index => is_wanted(@rides[index])))

  claim every later in 0..result.size {
    every earlier in 0..later { goes_before(@rides, result[earlier], result[later]) }
  }

  var indexes = List<Size>()
  for index, ride in @rides {
    invariant every later in 0..indexes.size {
      indexes[later] < index and every earlier in 0..later { indexes[earlier] < indexes[later] }
    }

    if is_wanted(ride) { indexes.push(index) }
  }

  indexes.sorted_by(index => @rides[index].request.hours.start)
}

// Returns the drivers who have an offer or a ride in those hours.
pub fn Scheme.committed_during(self, hours: Span) -> Set<Name> {
  claim every name: Name {
    result.has(name)
      == any ride in @rides { ride.holder() == name and ride.request.hours.overlaps(hours) }
  }

  var names = Set<Name>()
  for ride in @rides {
    if ride.request.hours.overlaps(hours) and ride.holder() is some(name) { names.add(name) }
  }

  names
}

fn Scheme.withdraw(edit self, index: Size) {
  :offered(name, _) = @rides[index].status else return
  @post.tell(name, index, :withdrawn)
  @rides[index].status = :waiting
}

pub fn Scheme.mark_sent(edit self, numbers: Set<Int>) { @post.mark_sent(numbers) }
