// The scheme's whole state, and every way in which it can change. Nothing here uses a port.
part proofs/turns

import json { Json }
import time { Date }
import ./drivers { Driver, Line, Miles, Name, Room }
import ./mileage { count_ride, is_recent_mileage, miles_on_rides, miles_that_count, recent_mileage }
import ./post { Post }
import ./rides { Pass, Request, Ride }
import ./spans { Hours, Span }
import ./uk_time { date_of }

pub type AnswerTime = Duration where it >= 1s, "has to be 1s or more"

pub type Scheme {
  pub readonly answer_time: time.Seconds,
  pub readonly drivers: Map<Name, Driver> = Map(),
  // Rides are never removed. People know each by its number, which is its index plus one.
  pub readonly rides: List<Ride> = [],
  pub readonly post: Post = Post.new(),
}
  claim @answer_time >= 1s, "the answer time is under a second"

  // Whoever is offered or booked for a ride has the seats and the wheelchair room for it. Once it
  // has been over they may not, and `change_driver` says what they have to keep.
  claim every ride in @rides {
    if ride.status is :offered(name, _) | :booked(name) {
      @drivers.get(name) is some(driver)
        and ride.request.needs.seats <= driver.vehicle.seats
        and ride.request.needs.wheelchairs <= driver.vehicle.wheelchairs
    }
  },
    "a ride's driver is unknown, or doesn't have room for it"

  // They have no other ride at that time, whether it's on offer, booked or over.
  // allow(slow-guard): only rides still to come are compared with the rest.
  claim every index, ride in @rides {
    if ride.status is :offered(name, _) | :booked(name) {
      every other_index, other in @rides {
        other.request.hours.end <= ride.request.hours.start
          or ride.request.hours.end <= other.request.hours.start
          or other_index == index
          or not (other.status is :offered(holder, _) | :booked(holder) | :once_over(holder)
            and holder == name)
      }
    }
  },
    "a driver has two rides at once"

  // An offer lies within the driver's free hours, and ends by the pickup.
  claim every ride in @rides {
    if ride.status is :offered(name, deadline) {
      deadline <= ride.request.hours.start
        and @drivers.get(name) is some(driver)
        and driver.free.covers(ride.request.hours)
    }
  },
    "an offer is outside its driver's free hours, or outlasts the pickup"

  claim every ride in @rides {
    if ride.status is :offered(name, _) {
      @drivers.get(name) is some(driver) and not driver.busy.overlaps(ride.request.hours)
    }
  },
    "an offer overlaps its driver's busy hours"

  // The day sheet can still name the driver of a ride that's over.
  claim every ride in @rides {
    if ride.status is :once_over(name) { @drivers.has(name) }
  },
    "a past ride's driver is unknown"

  // So a driver who takes a ride over is never paid for the last one's miles.
  claim every ride in @rides {
    ride.real_miles is none or ride.status is :booked(_) | :once_over(_)
  },
    "a ride has real miles, but no driver"

  claim every message in @post.unsent {
    message.ride < @rides.size and @drivers.has(message.driver)
  },
    "a message names an unknown ride or driver"

  // Whatever a driver is about to be told is true. So only a ride's own driver gets its booking.
  claim every message in @post.unsent {
    @rides.get(message.ride) is some(ride) and match message.news {
      :offer(deadline) => ride.status == :offered(message.driver, deadline)
      :booked => ride.driver() == message.driver
      :declined | :expired | :withdrawn | :cancelled => ride.holder() != message.driver
    }
  },
    "a message says something that isn't so"

  // No ride is removed, and what was asked for never changes, except for a moved ride's hours.
  claim every method { keeps_all_but_hours((old self).rides, @rides) }
  claim every method except [move_ride] { keeps_requests((old self).rides, @rides) }

  // Only these four give a ride a driver or take one away, and each says below when it does.
  claim every method except [accept, assign, decline, cancel] {
    keeps_drivers((old self).rides, @rides)
  }

  // Only `catch_up` and its two helpers ask a driver, and it says below whom it asks.
  claim every method except [catch_up, offer_all_waiting, offer] {
    asks_nobody_new((old self).rides, @rides)
  }

  // Only `catch_up` and its helpers set a deadline, and nothing changes the time that it allows.
  claim every method except [
    catch_up,
    offer_all_waiting,
    offer,
    close_all_overdue,
    extend_if_unsent,
  ] { sets_no_deadline((old self).rides, @rides) }
  claim every method { @answer_time == (old self).answer_time }

  // Only these end an offer, and the public ones say below which.
  claim every method except [
    accept,
    decline,
    assign,
    move_ride,
    cancel,
    change_driver,
    mark_busy,
    catch_up,
    close_all_overdue,
    close_if_overdue,
    replace_driver,
    withdraw,
    withdraw_during,
  ] {
    every index in 0..@rides.size { keeps_offer((old self).rides, @rides, index) }
  }

  // Only `cancel` calls a ride off, and nothing brings one back.
  claim every method except [cancel] { keeps_cancellations((old self).rides, @rides) }

  // A driver only loses their turn by declining, or when `catch_up` finds their offer overdue.
  // They only get it back if the ride moves.
  claim every method except [decline, move_ride, catch_up, close_all_overdue, close_if_overdue] {
    keeps_passes((old self).rides, @rides)
  }

  // The rules on room and clashes let off a ride that was once over, so only `catch_up` marks one.
  claim every method except [catch_up, close_all_overdue, close_if_overdue] {
    ends_no_ride((old self).rides, @rides)
  }

  // Two rides that were once over aren't compared on reading, but may still be to come.
  claim every method {
    if has_no_double_booking((old self).rides) { has_no_double_booking(@rides) }
  }

  // Whoever gains or loses a ride, or whose offer becomes a booking, is owed a message about it.
  claim every method { tells_of_changes(old self, self) }

  // So is whoever had a ride or its offer when its hours changed.
  claim every method { tells_of_moves(old self, self) }

  // A ride remembers the hours that it last had, for its letters to give.
  claim every method { remembers_moves((old self).rides, @rides) }

  // A message is owed until it has been sent, though later news may take its place.
  claim every method except [mark_sent] { keeps_owing((old self).post, @post) }

  // An estimate only changes when a coordinator enters one.
  claim every method except [set_estimate] { keeps_estimates((old self).rides, @rides) }

  // So do real miles, except that they go when the ride loses its driver.
  claim every method except [set_real_miles] { keeps_real_miles((old self).rides, @rides) }

  // Vehicles, miles and hours only change when a coordinator enters them. `replace_driver` is
  // private, and the methods that call it answer for what they pass.
  claim every method except [change_driver, replace_driver] {
    keeps_vehicles((old self).drivers, @drivers)
  }
  claim every method except [set_miles, replace_driver] {
    keeps_miles((old self).drivers, @drivers)
  }
  claim every method except [mark_free, mark_busy, replace_driver] {
    keeps_hours((old self).drivers, @drivers)
  }

pub Scheme is Json { is_saved = true }

spec fn keeps_requests(was: [Ride], now: [Ride]) -> Bool {
  was.size <= now.size and every index, ride in was { now[index].request == ride.request }
}

spec fn keeps_all_but_hours(was: [Ride], now: [Ride]) -> Bool {
  was.size <= now.size and every index, ride in was {
    now[index].request == Request { ..ride.request, hours: now[index].request.hours }
  }
}

spec fn keeps_estimates(was: [Ride], now: [Ride]) -> Bool {
  every index, ride in was { now.get(index)?.estimate == ride.estimate }
}

spec fn keeps_real_miles(was: [Ride], now: [Ride]) -> Bool {
  every index, ride in now {
    if was.get(index) is some(earlier) and earlier.driver() == ride.driver() {
      ride.real_miles == earlier.real_miles
    } else {
      ride.real_miles is none
    }
  }
}

spec fn keeps_drivers(was: [Ride], now: [Ride]) -> Bool {
  every index, ride in now { ride.driver() == was.get(index)?.driver() }
}

spec fn asks_nobody_new(was: [Ride], now: [Ride]) -> Bool {
  every index, ride in now {
    ride.asked() is none or ride.asked() == was.get(index)?.asked()
  }
}

spec fn sets_no_deadline(was: [Ride], now: [Ride]) -> Bool {
  every index, ride in now {
    ride.asked() is none or was.get(index)?.status == ride.status
  }
}

spec fn keeps_offer(was: [Ride], now: [Ride], index: Int) -> Bool {
  if was.get(index)?.asked() is some(name) { now.get(index)?.asked() == name } else { true }
}

spec fn keeps_cancellations(was: [Ride], now: [Ride]) -> Bool {
  every index, ride in now {
    (ride.status is :cancelled) == (was.get(index)?.status is some(:cancelled))
  }
}

spec fn ends_no_ride(was: [Ride], now: [Ride]) -> Bool {
  every index, ride in now {
    ride.status is not :once_over(_) or was.get(index)?.status is some(:once_over(_))
  }
}

spec fn has_no_double_booking(rides: [Ride]) -> Bool {
  every index, ride in rides {
    every other_index, other in rides {
      if ride.driver() is some(name) and other.driver() == name and other_index != index {
        not ride.request.hours.overlaps(other.request.hours)
      }
    }
  }
}

spec fn keeps_passes(was: [Ride], now: [Ride]) -> Bool {
  every index, ride in now {
    if was.get(index) is some(earlier) {
      identical(ride.passes, earlier.passes)
    } else {
      ride.passes.is_empty()
    }
  }
}

spec fn tells_of_changes(was: Scheme, now: Scheme) -> Bool {
  every index, ride in now.rides {
    earlier = was.rides.get(index)
    every name: Name {
      ((ride.asked() == name) == (earlier?.asked() == name)
          and (ride.driver() == name) == (earlier?.driver() == name))
        or now.post.owes(name, index)
    }
  }
}

spec fn tells_of_moves(was: Scheme, now: Scheme) -> Bool {
  every index, ride in was.rides {
    if ride.holder() is some(name) and now.rides.get(index)?.request.hours != ride.request.hours {
      now.post.owes(name, index)
    }
  }
}

spec fn remembers_moves(was: [Ride], now: [Ride]) -> Bool {
  every index, ride in now {
    if was.get(index) is some(earlier) {
      has_moved = ride.request.hours != earlier.request.hours
      ride.moved_from == if has_moved { earlier.request.hours } else { earlier.moved_from }
    } else {
      ride.moved_from is none
    }
  }
}

spec fn keeps_owing(was: Post, now: Post) -> Bool {
  every name: Name {
    every index: Size {
      if was.owes(name, index) { now.owes(name, index) }
    }
  }
}

spec fn keeps_other_drivers(was: [Ride], now: [Ride], changed: Int) -> Bool {
  now.size == was.size
    and every index, ride in now { index == changed or ride.driver() == was[index].driver() }
}

spec fn keeps_other_entries(was: Map<Name, Driver>, now: Map<Name, Driver>, changed: Name) -> Bool {
  every name: Name { name == changed or identical(now.get(name), was.get(name)) }
}

spec fn keeps_vehicles(was: Map<Name, Driver>, now: Map<Name, Driver>) -> Bool {
  every name, driver in was {
    now.get(name) is some(same) and same.vehicle == driver.vehicle
  }
}

spec fn keeps_miles(was: Map<Name, Driver>, now: Map<Name, Driver>) -> Bool {
  every name, driver in was {
    now.get(name) is some(same) and identical(same.miles_by_day, driver.miles_by_day)
  }
}

spec fn keeps_hours(was: Map<Name, Driver>, now: Map<Name, Driver>) -> Bool {
  every name, driver in was {
    now.get(name) is some(same) and same.free == driver.free and same.busy == driver.busy
  }
}

// Why a change wasn't made.
pub type Refusal =
  | unknown_driver(Name)
  | name_taken(Name)
  | miles_in_future
  | in_the_past
  | already_entered(index: Size)
  | unknown_ride(index: Size)
  | too_late(Name, index: Size)
  | not_offered(Name, index: Size)
  | is_booked(Name, index: Size)
  | is_over(index: Size)
  | may_have_been_driven(index: Size)
  | not_driven(index: Size)
  | is_cancelled(index: Size)
  | clash(Name, index: Size)
  | no_room(Name, index: Size)

pub fn Scheme.new(answer_time: AnswerTime) -> Scheme { Scheme { answer_time } }

pub fn Scheme.driver(self, name: Name) -> read Driver {
  @drivers.get(name) else fail Refusal.unknown_driver(name)
}

pub fn Scheme.ride(self, index: Size) -> read Ride {
  if index >= @rides.size { fail Refusal.unknown_ride(index) }
  @rides[index]
}

pub fn Scheme.mileage(self, today: Date) -> Map<Name, Int> {
  claim is_recent_mileage(result, @drivers, @rides, today)

  recent_mileage(@drivers, @rides, today)
}

pub fn Scheme.add_driver(edit self, name: Name, phone: Line, vehicle: Room) {
  claim succeeds == not (old @drivers).has(name)
  claim if succeeds {
    @drivers.get(name) is some(driver)
      and driver.vehicle == vehicle
      and driver.free.spans.is_empty()
      and driver.busy.spans.is_empty()
      and driver.miles_by_day.is_empty()
  }

  if @drivers.has(name) { fail Refusal.name_taken(name) }
  @drivers[name] = Driver { phone, vehicle }
}

// Room that went while a wrong clock had the ride over doesn't stand in the way of other changes.
pub fn Scheme.change_driver(edit self, name: Name, phone: Line, vehicle: Room, now: Moment) {
  proved require @is_caught_up(now)
  claim succeeds
    == ((old @drivers).get(name) is some(was) and every ride in old @rides {
      if ride.driver() == name and now < ride.request.hours.end {
        min(ride.request.needs.seats, was.vehicle.seats) <= vehicle.seats
          and min(ride.request.needs.wheelchairs, was.vehicle.wheelchairs) <= vehicle.wheelchairs
      }
    })

  claim if succeeds {
    @drivers[name].phone == phone and @drivers[name].vehicle == vehicle
  } else {
    identical(self, old self)
  }

  claim keeps_other_entries(old @drivers, @drivers, name)
  claim every at, was in old @rides {
    keeps_offer(old @rides, @rides, at)
      or (was.asked() == name and not @drivers[name].has_room_for(was.request.needs))
  }

  had = @driver(name).vehicle
  driver = Driver { ..@driver(name), phone, vehicle }
  @refuse_if_booked(name, now, ride => not driver.has_room_for(ride.request.needs.met_by(had)))
  @replace_driver(name, driver)
}

// Replaces any figure for that day, so a mistake can be corrected, and a repeat does no harm.
pub fn Scheme.set_miles(edit self, name: Name, date: Date, miles: Miles, today: Date) {
  claim succeeds == (@drivers.has(name) and date.day_number() <= today.day_number())
  claim if succeeds {
    every day: Date {
      @drivers[name].miles_by_day.get(day)
        == if day == date { miles } else { (old @drivers)[name].miles_by_day.get(day) }
    }
  }

  claim keeps_other_entries(old @drivers, @drivers, name)

  var driver = copy @driver(name)
  if date.is_after(today) { fail Refusal.miles_in_future }
  driver.miles_by_day[date] = miles
  @replace_driver(name, driver)
}

// Hours that are wholly past can't affect an offer, so their date is likely to be a slip.
fn refuse_if_ended(spans: [Span], now: Moment) {
  if spans.all(span => span.end <= now) { fail Refusal.in_the_past }
}

pub fn Scheme.mark_free(
  edit self,
  name: Name,
  spans: [Span],
  now: Moment,
  clear_busy: Bool = false,
) {
  claim succeeds == (@drivers.has(name) and any span in spans { now < span.end })
  claim if succeeds {
    every moment: Moment {
      was = (old @drivers)[name]
      driver = @drivers[name]
      if spans.any(span => span.has(moment)) {
        driver.busy.has(moment) == (was.busy.has(moment) and not clear_busy)
          and driver.free.has(moment) == (was.free.has(moment) or not driver.busy.has(moment))
      } else {
        driver.busy.has(moment) == was.busy.has(moment)
          and driver.free.has(moment) == was.free.has(moment)
      }
    }
  } else {
    identical(self, old self)
  }

  claim keeps_other_entries(old @drivers, @drivers, name)

  var driver = copy @driver(name)
  refuse_if_ended(spans, now)
  if clear_busy { driver.busy.remove_all(spans) }
  var freed = Hours.none_yet()
  freed.add_all(spans)
  freed.remove_all(driver.busy.spans)
  driver.free.add_all(freed.spans)
  @replace_driver(name, driver)
}

pub fn Scheme.mark_busy(edit self, name: Name, spans: [Span], now: Moment) {
  claim succeeds
    == (@drivers.has(name)
      and (any span in spans { now < span.end })
      and not any ride in old @rides {
        ride.driver() == name
          and now < ride.request.hours.end
          and spans.any(span => ride.request.hours.overlaps(span))
      })

  claim if succeeds {
    every moment: Moment {
      @drivers[name].free.has(moment)
        == ((old @drivers)[name].free.has(moment) and not spans.any(span => span.has(moment)))
    }
  }

  claim if succeeds {
    every moment: Moment {
      @drivers[name].busy.has(moment)
        == ((old @drivers)[name].busy.has(moment) or spans.any(span => span.has(moment)))
    }
  } else {
    identical(self, old self)
  }

  claim keeps_other_entries(old @drivers, @drivers, name)
  claim every at, was in old @rides {
    keeps_offer(old @rides, @rides, at)
      or (was.asked() == name and not @drivers[name].free.covers(was.request.hours))
  }

  var driver = copy @driver(name)
  refuse_if_ended(spans, now)
  for span in spans {
    @refuse_if_booked(name, now, ride => ride.request.hours.overlaps(span))
  }

  driver.free.remove_all(spans)
  driver.busy.add_all(spans)
  @replace_driver(name, driver)
}

// A passenger is counting on a booking, so no other change undoes one as a side effect.
fn Scheme.refuse_if_booked(self, name: Name, now: Moment, is_affected: fn(Ride) -> Bool) {
  if @rides.find_where(ride => ride.is_coming_for(name, now) and is_affected(ride)) is some(index) {
    fail Refusal.is_booked(name, index)
  }
}

// Withdraws any offer that no longer suits the driver.
fn Scheme.replace_driver(edit self, name: Name, driver: Driver) {
  proved require every ride in @rides {
    if ride.status == :booked(name) { driver.has_room_for(ride.request.needs) }
  }

  claim @drivers.has(name) and identical(@drivers[name], driver)
  claim keeps_other_entries(old @drivers, @drivers, name)
  claim every at, was in old @rides {
    keeps_offer(old @rides, @rides, at)
      or (was.asked() == name and not driver.can_drive(was.request.hours, was.request.needs))
  }

  for index in 0..@rides.size {
    request = @rides[index].request
    still_suits = driver.can_drive(request.hours, request.needs)
    if @rides[index].is_offered_to(name) and not still_suits { @withdraw(index) }
  }

  @drivers[name] = driver
}

fn Scheme.withdraw(edit self, index: Size) {
  :offered(name, _) = @rides[index].status else return
  @post.tell(name, index, :withdrawn)
  @rides[index].status = :waiting
}

// Returns the new ride's index.
pub fn Scheme.add_ride(edit self, request: Request, now: Moment, estimate: Miles? = none) -> Size {
  claim succeeds
    == (now < request.hours.end and not (old @rides).any(ride => ride.is_same_journey(request)))
  claim if succeeds {
    result == (old @rides).size
      and @rides.get(result) is some(ride)
      and ride.request == request
      and ride.estimate == estimate
  }

  if request.hours.end <= now { fail Refusal.in_the_past }
  if @rides.find_where(ride => ride.is_same_journey(request)) is some(index) {
    fail Refusal.already_entered(index)
  }

  @rides.push(Ride { request, estimate })
  @rides.size - 1
}

pub fn Scheme.set_estimate(edit self, index: Size, miles: Miles) {
  claim succeeds == (old @rides.get(index) is some(was) and was.status is not :cancelled)

  // Nothing else changes, so no offer moves and nobody is written to.
  claim identical(@drivers, old @drivers) and @post == old @post
  claim @rides.size == (old @rides).size and every at, was in old @rides {
    identical(
      @rides[at],
      if succeeds and at == index { Ride { ..was, estimate: miles } } else { was },
    )
  }

  if @ride(index).status is :cancelled { fail Refusal.is_cancelled(index) }
  @rides[index].estimate = miles
}

// Returns the driver who drove them.
pub fn Scheme.set_real_miles(edit self, index: Size, miles: Miles, now: Moment) -> Name {
  claim succeeds
    == (old @rides.get(index) is some(was)
      and was.driver() is not none
      and was.request.hours.end <= now)
  claim if succeeds { @rides[index].driver() == result }

  // Nothing else changes, so no offer moves and nobody is written to.
  claim identical(@drivers, old @drivers) and @post == old @post
  claim @rides.size == (old @rides).size and every at, was in old @rides {
    identical(
      @rides[at],
      if succeeds and at == index { Ride { ..was, real_miles: miles } } else { was },
    )
  }

  if not @ride(index).is_over(now) { fail Refusal.not_driven(index) }
  @rides[index].real_miles = miles
  @rides[index].driver() else panic("a ride that's over has a driver")
}

// Returns the indexes of the wanted rides, by pickup and then number.
pub fn Scheme.in_time_order(self, is_wanted: fn(Ride) -> Bool) -> List<Size> {
  claim every index in result { index < @rides.size and is_wanted(@rides[index]) }
  claim every index, ride in @rides {
    if is_wanted(ride) { result.has(index) }
  }

  claim is_permutation(result, range_list(0, @rides.size).filter(index => is_wanted(@rides[index])))

  claim every later in 0..result.size {
    every earlier in 0..later { goes_before(@rides, result[earlier], result[later]) }
  }

  var indexes = List<Size>()
  for index, ride in @rides {
    invariant every later in 0..indexes.size {
      indexes[later] < index and every earlier in 0..later { indexes[earlier] < indexes[later] }
    }

    if is_wanted(ride) { indexes.push(index) }
  }

  indexes.sorted_by(index => @rides[index].request.hours.start)
}

// Returns the drivers who have an offer or a ride in those hours.
pub fn Scheme.committed_during(self, hours: Span) -> Set<Name> {
  claim every name: Name {
    result.has(name)
      == any ride in @rides { ride.holder() == name and ride.request.hours.overlaps(hours) }
  }

  var names = Set<Name>()
  for ride in @rides {
    if ride.request.hours.overlaps(hours) and ride.holder() is some(name) { names.add(name) }
  }

  names
}

// The driver could take the ride, if they had no other.
spec fn Scheme.is_able(self, name: Name, ride: Ride) -> Bool {
  driver = @drivers.get(name) else return false
  ride.request.needs.seats <= driver.vehicle.seats
    and ride.request.needs.wheelchairs <= driver.vehicle.wheelchairs
    and driver.free.covers(ride.request.hours)
    and not driver.busy.overlaps(ride.request.hours)
    and not ride.passes.has(name)
}

spec fn Scheme.is_suitable(self, name: Name, ride: Ride) -> Bool {
  @is_able(name, ride) and every other in @rides {
    not (other.holder() == name and other.request.hours.overlaps(ride.request.hours))
  }
}

// Returns the suitable driver with the least recent mileage. A tie goes to the first by name.
fn Scheme.next_to_ask(self, ride: Ride, mileage: Map<Name, Int>) -> Name? {
  proved require every name, _ in @drivers { mileage.has(name) }
  claim if result is some(chosen) { @is_suitable(chosen, ride) }
  claim every name, _ in @drivers {
    if @is_suitable(name, ride) { result is some(chosen) and mileage[chosen] <= mileage[name] }
  }

  committed = @committed_during(ride.request.hours)
  var best: (Int, Name)? = none
  for name, driver in @drivers {
    invariant if best is some(leader) {
      @is_suitable(leader.1, ride) and mileage[leader.1] == leader.0
    }

    invariant every seen, _ in @drivers {
      if not _rest.has(seen) and @is_suitable(seen, ride) {
        best is some(leader) and leader.0 <= mileage[seen]
      }
    }

    if committed.has(name)
        or ride.passes.has(name)
        or not driver.can_drive(ride.request.hours, ride.request.needs) {
      continue
    }

    rank = (mileage[name], name)
    if best is some(leader) and leader <= rank { continue }
    best = rank
  }

  (try best).1
}

// The deadline runs from now, and not from when the last offer ran out. So however long the
// computer was idle, nobody's turn passes without their being asked.
fn Scheme.offer(edit self, index: Size, now: Moment, mileage: Map<Name, Int>) {
  proved require every name, _ in @drivers { mileage.has(name) }
  spec was = old @rides[index]
  claim if was.status is :waiting and now < was.request.hours.start {
    @rides[index].asked() == (old self).next_to_ask(was, mileage)
  } else {
    identical(self, old self)
  }

  claim every other, ride in @rides { other == index or identical(ride, (old @rides)[other]) }
  claim @is_at_most_offered(was, @rides[index], now)
  claim identical(@drivers, old @drivers) and @rides.size == (old @rides).size

  ride = @rides[index]
  pickup = ride.request.hours.start
  if ride.status is not :waiting or pickup <= now { return }
  name = @next_to_ask(ride, mileage) else return
  deadline = @deadline_from(now, pickup)
  @post.tell(name, index, :offer(deadline))
  @rides[index].status = :offered(name, deadline)
}

fn Scheme.deadline_from(self, now: Moment, pickup: Moment) -> Moment {
  min(now + @answer_time, pickup)
}

// A driver's time to answer doesn't run while a crash or a broken outbox keeps the offer from them.
fn Scheme.extend_if_unsent(edit self, index: Size, now: Moment) {
  :offered(name, deadline) = @rides[index].status else return
  extended = @deadline_from(now, @rides[index].request.hours.start)
  if deadline < extended and @post.owes(name, index) {
    @post.tell(name, index, :offer(extended))
    @rides[index].status = :offered(name, extended)
  }
}

fn Scheme.close_if_overdue(edit self, index: Size, now: Moment) {
  ride = @rides[index]
  match ride.status {
    :offered(name, deadline) if deadline <= now => {
      @post.tell(name, index, :expired)
      @rides[index].passes[name] = :no_answer
      @rides[index].status = :waiting
    }
    :booked(name) if ride.request.hours.end <= now => @rides[index].status = :once_over(name)
    else => {}
  }
}

// Nothing is left to do at this moment: no offer is overdue, and no ride that still needs a driver
// has one who could be asked.
pub spec fn Scheme.is_caught_up(self, now: Moment) -> Bool {
  every ride in @rides {
    match ride.status {
      :offered(_, deadline) => now < deadline
      :waiting => ride.request.hours.start <= now
        or every name, _ in @drivers { not @is_suitable(name, ride) }
      :booked(_) => now < ride.request.hours.end
      :once_over(_) | :cancelled => true
    }
  }
}

// A ride is only marked once its hours are over. An offer is only taken from a driver once its time
// is up, and nobody else loses their turn.
spec fn closes_only_overdue(was: Ride, ride: Ride, now: Moment) -> Bool {
  if ride.status is :once_over(_)
      and was.status is not :once_over(_)
      and now < ride.request.hours.end {
    return false
  }

  if was.status is :offered(name, deadline) and ride.asked() != name {
    deadline <= now and every other: Name {
      ride.passes.has(other) == (other == name or was.passes.has(other))
    }
  } else {
    identical(ride.passes, was.passes)
  }
}

// An offer that has been written stands until the deadline in its letter, and no longer.
spec fn keeps_to_deadline(was: Scheme, index: Size, ride: Ride, now: Moment) -> Bool {
  some(:offered(name, deadline)) = was.rides.get(index)?.status else return true
  if was.post.owes(name, index) { return true }
  if now < deadline {
    ride.status == :offered(name, deadline)
  } else {
    ride.asked() != name and ride.passes.get(name) is some(:no_answer)
  }
}

// The earliest pickup has the first pick, and then the lowest number.
spec fn goes_before(rides: [Ride], first: Int, second: Int) -> Bool {
  ours = rides.get(first) else return false
  theirs = rides.get(second) else return false
  ours.request.hours.start < theirs.request.hours.start
    or (ours.request.hours.start == theirs.request.hours.start and first < second)
}

// The driver held ride `at` by the time that ride `index` had its pick: either they held it already
// in `was`, or it was offered to them first.
spec fn held_by_then(rides: [Ride], at: Int, name: Name, index: Int, was: [Ride]) -> Bool {
  rides.get(at)?.holder() == name
    and (was.get(at)?.holder() == name or goes_before(rides, at, index))
}

// What the driver's rides added to their mileage at the moment when ride `index` had its pick.
spec fn miles_by_then(rides: [Ride], name: Name, index: Int, was: [Ride], today: Date) -> Int {
  opaque
  range_list(0, rides.size).sum(at => {
    if held_by_then(rides, at, name, index, was) { miles_that_count(rides[at], today) } else { 0 }
  })
}

// By then, the driver held a ride that clashes with this one.
spec fn Scheme.is_taken_first(self, name: Name, index: Int, was: [Ride]) -> Bool {
  any at, other in @rides {
    at != index
      and held_by_then(@rides, at, name, index, was)
      and other.request.hours.overlaps(@rides[index].request.hours)
  }
}

// Whoever could drive this ride, and had less mileage at that moment than the driver who was asked,
// was taken first by another ride. If nobody was asked, that goes for all who could drive it.
spec fn Scheme.skips_nobody(self, index: Int, was: [Ride], today: Date) -> Bool {
  ride = @rides.get(index) else return true
  every name, driver in @drivers {
    not @is_able(name, ride)
      or (ride.asked() is some(chosen)
        and @drivers.get(chosen) is some(first)
        and first.recent_other_miles(today) + miles_by_then(@rides, chosen, index, was, today)
          <= driver.recent_other_miles(today) + miles_by_then(@rides, name, index, was, today))
      or @is_taken_first(name, index, was)
  }
}

// Does all that has fallen due. Overdue offers are closed first, as that frees their drivers. Then
// the most urgent ride has the first pick.
pub fn Scheme.catch_up(edit self, now: Moment) {
  spec was = old @rides
  claim every ride in @rides {
    if ride.status is :offered(_, deadline) { now < deadline }
  }

  claim @is_caught_up(now)
  claim @rides.size == was.size
    and every index, ride in @rides { closes_only_overdue(was[index], ride, now) }

  claim every index, ride in @rides { keeps_to_deadline(old self, index, ride, now) }

  // Each new offer lasts for the scheme's answer time, or until the pickup if that's sooner.
  claim every index, ride in @rides {
    if ride.status is :offered(name, deadline) and was[index].asked() != name {
      deadline == min(now + @answer_time, ride.request.hours.start)
    }
  }

  // Each new offer goes to a driver who can take it, least recent mileage first.
  claim every index, ride in @rides {
    if ride.asked() is some(name) and was[index].asked() != name {
      @is_able(name, ride) and @skips_nobody(index, was, date_of(now))
    }
  }

  // A ride never goes without because a later one had the first pick.
  claim every index, ride in @rides {
    if ride.status is :waiting and now < ride.request.hours.start {
      @skips_nobody(index, was, date_of(now))
    }
  }

  @close_all_overdue(now)
  spec closed = @rides
  @offer_all_waiting(now)

  // Nobody is asked again about an offer that has just run out, so it doesn't count either way.
  prove every at, ride in @rides {
    if ride.holder() is some(name) { (was[at].holder() == name) == (closed[at].holder() == name) }
  }

  prove every index in 0..was.size {
    every name: Name {
      miles_by_then(@rides, name, index, was, date_of(now))
        == miles_by_then(@rides, name, index, closed, date_of(now))
    }
  } by {
    same_rides_same_miles(@rides, was, @rides, closed, name, index, date_of(now))
  }

  prove every index, ride in closed {
    if ride.status is :waiting and now < ride.request.hours.start {
      @skips_nobody(index, was, date_of(now))
    }
  } by {
    prove @skips_nobody(index, closed, date_of(now))
  }
}

fn Scheme.close_all_overdue(edit self, now: Moment) {
  spec was = old @rides
  claim @rides.size == was.size
    and every index, ride in @rides { closes_only_overdue(was[index], ride, now) }
  claim every ride in @rides { not is_overdue(ride, now) }
  claim every index, ride in @rides { keeps_to_deadline(old self, index, ride, now) }

  for index in 0..@rides.size {
    invariant every at in index..was.size {
      identical(@rides[at], was[at])
        and every name: Name { @post.owes(name, at) == (old @post).owes(name, at) }
    }

    @extend_if_unsent(index, now)
    @close_if_overdue(index, now)
  }
}

spec fn is_overdue(ride: Ride, now: Moment) -> Bool {
  (ride.status is :offered(_, deadline) and deadline <= now)
    or (ride.status is :booked(_) and ride.request.hours.end <= now)
}

// All that happened to the ride, if anything, is that it was waiting and is now on offer.
spec fn Scheme.is_at_most_offered(self, was: Ride, ride: Ride, now: Moment) -> Bool {
  identical(ride.passes, was.passes)
    and ride.request == was.request
    and ride.estimate == was.estimate
    and ride.real_miles == was.real_miles
    and (ride.status == was.status
      or (was.status is :waiting
        and ride.status is :offered(_, deadline)
        and now < deadline
        and deadline == min(now + @answer_time, ride.request.hours.start)))
}

spec fn Scheme.had_its_pick(self, index: Int, was: [Ride], now: Moment) -> Bool {
  ride = @rides.get(index) else return true
  if ride.request.hours.start <= now { return ride.status is :waiting }
  (ride.asked() is none or (ride.asked() is some(name) and @is_able(name, ride)))
    and @skips_nobody(index, was, date_of(now))
}

fn Scheme.offer_all_waiting(edit self, now: Moment) {
  spec was = old @rides
  claim identical(@drivers, old @drivers)
  claim @rides.size == was.size
    and every index, ride in @rides { @is_at_most_offered(was[index], ride, now) }
  claim every index, ride in was {
    if ride.status is :waiting { @had_its_pick(index, was, now) }
  }

  today = date_of(now)
  var mileage = @mileage(today)
  queue = @in_time_order(ride => ride.status is :waiting)
  for done, index in queue {
    invariant every at, ride in @rides { ride.status == was[at].status or queue[..done].has(at) }
    invariant is_recent_mileage(mileage, @drivers, @rides, today)

    // A pick that was fair at its own moment stays so, whatever is offered after it.
    invariant every at in queue[..done] { @had_its_pick(at, was, now) }

    spec before = self
    prove not queue[..done].has(index)
      and was[index].status is :waiting
      and @rides[index].status is :waiting
    prove every at, ride in @rides {
      ride.status == was[at].status or goes_before(@rides, at, index)
    }

    prove every name: Name {
      miles_by_then(@rides, name, index, was, today) == miles_on_rides(@rides, name, today)
    } by {
      miles_by_now(@rides, name, index, was, today)
    }

    @offer(index, now, mileage)
    proof a_pick_leaves_the_past(before.rides, @rides, index, index, was, today)
    prove every name, driver in @drivers {
      mileage[name]
        == driver.recent_other_miles(today) + miles_by_then(@rides, name, index, was, today)
    }

    prove every name, _ in @drivers {
      if before.is_able(name, before.rides[index])
          and not before.is_suitable(name, before.rides[index]) {
        @is_taken_first(name, index, was)
      }
    }

    prove @had_its_pick(index, was, now)
    prove every at in queue[..done] { @had_its_pick(at, was, now) } by {
      a_pick_leaves_the_past(before.rides, @rides, index, at, was, today)
    }

    proof a_pick_adds_its_miles(before.rides, @rides, index, today)
    count_ride(edit mileage, @rides[index], today)  // Each offer counts before the next is made.
  }
}

// Accepting twice is the same as accepting once.
pub fn Scheme.accept(edit self, index: Size, name: Name, now: Moment) {
  // It takes an open offer to this very driver, and an answer before the deadline.
  claim succeeds
    == (@drivers.has(name)
      and old @rides.get(index) is some(was)
      and (was.driver() == name
        or (was.status is :offered(asked, deadline) and asked == name and now < deadline)))
  claim if succeeds { @rides[index].driver() == name } else { identical(self, old self) }
  claim keeps_other_drivers(old @rides, @rides, index)
  claim every at in 0..@rides.size { at == index or keeps_offer(old @rides, @rides, at) }

  _ = @driver(name)
  ride = @ride(index)
  match ride.status {
    :offered(driver, deadline) if driver == name => {
      if deadline <= now { fail Refusal.too_late(name, index) }
      @post.tell(name, index, :booked)
      @rides[index].status = :booked(name)
    }
    :booked(driver) | :once_over(driver) if driver == name => {}
    :cancelled => fail Refusal.is_cancelled(index)
    _ if ride.passes.get(name) is some(:no_answer) => fail Refusal.too_late(name, index)
    else => fail Refusal.not_offered(name, index)
  }
}

// Turns down an offer, or gives back a booking. A refusal that comes after its offer has run out
// only notes that there's no use in ringing that driver.
pub fn Scheme.decline(edit self, index: Size, name: Name, now: Moment) {
  claim succeeds
    == (@drivers.has(name)
      and old @rides.get(index) is some(was)
      and if was.driver() == name {
        now < was.request.hours.end
      } else {
        was.asked() == name or was.passes.has(name)
      })

  // It costs nobody else their turn.
  claim every at in 0..@rides.size { at == index or keeps_offer(old @rides, @rides, at) }
  claim every at, was in old @rides {
    every other: Name {
      @rides[at].passes.get(other)
        == if succeeds and at == index and other == name {
          Pass.declined
        } else {
          was.passes.get(other)
        }
    }
  }

  // Nobody's refusal takes a ride from another driver, or gives one to anybody.
  claim every at, was in old @rides {
    @rides[at].driver()
      == if succeeds and at == index and was.driver() == name { none } else { was.driver() }
  }

  _ = @driver(name)
  ride = @ride(index)
  if ride.holder() == name {
    if ride.is_over(now) { fail Refusal.is_over(index) }
    @post.tell(name, index, :declined)
    @rides[index].status = :waiting
    @rides[index].real_miles = none  // It may have been entered while a wrong clock had it over.
  } else if not ride.passes.has(name) {
    fail Refusal.not_offered(name, index)
  }

  @rides[index].passes[name] = :declined
}

// Books a driver who has said yes on the phone, whatever their free hours and place in line.
pub fn Scheme.assign(edit self, index: Size, name: Name, now: Moment) {
  // Any driver who has the room, and hasn't agreed to another ride then, can have a driverless one.
  claim if @drivers.get(name) is some(driver)
      and old @rides.get(index) is some(was)
      and was.status is :waiting | :offered(_, _) {
    succeeds
      == (driver.has_room_for(was.request.needs) and every other in old @rides {
        not (other.driver() == name and other.request.hours.overlaps(was.request.hours))
      })
  }

  // Assigning a driver their own ride is the same as doing it once, until it's over.
  claim if old @rides.get(index) is some(was) and was.driver() == name {
    succeeds == (now < was.request.hours.end) and identical(self, old self)
  }

  // It never takes a ride from another driver.
  claim if succeeds {
    (old @rides)[index].driver() is none or (old @rides)[index].driver() == name
  }

  claim if succeeds { @rides[index].driver() == name } else { identical(self, old self) }
  claim keeps_other_drivers(old @rides, @rides, index)

  // The only other offers that it withdraws are this driver's, for the same time.
  claim every at, was in old @rides {
    at == index
      or keeps_offer(old @rides, @rides, at)
      or (was.asked() == name and was.request.hours.overlaps(@rides[index].request.hours))
  }

  request = copy @ride(index).request
  has_room = @driver(name).has_room_for(request.needs)
  if @rides[index].is_over(now) { fail Refusal.is_over(index) }
  match @rides[index].status {
    :booked(driver) | :once_over(driver) if driver == name => return
    :booked(driver) | :once_over(driver) => fail Refusal.is_booked(driver, index)
    :cancelled => fail Refusal.is_cancelled(index)
    :waiting | :offered(_, _) => {}
  }

  if not has_room { fail Refusal.no_room(name, index) }
  if @booking_during(name, request.hours, index) is some(other) { fail Refusal.clash(name, other) }

  @withdraw(index)
  @withdraw_during(name, request.hours)
  @post.tell(name, index, :booked)
  @rides[index].status = :booked(name)
}

// Withdraws the driver's offers in those hours.
fn Scheme.withdraw_during(edit self, name: Name, hours: Span) {
  claim identical(@drivers, old @drivers) and @rides.size == (old @rides).size
  claim every at, was in old @rides {
    is_in_the_way = was.asked() == name and was.request.hours.overlaps(hours)
    @rides[at].status == if is_in_the_way { :waiting } else { was.status }
  }

  for index in 0..@rides.size {
    if @rides[index].is_offered_to(name) and @rides[index].request.hours.overlaps(hours) {
      @withdraw(index)
    }
  }
}

// Returns the index of another ride that the driver has agreed to in those hours.
fn Scheme.booking_during(self, name: Name, hours: Span, besides: Size) -> Size? {
  @find_other(besides, ride => ride.request.hours.overlaps(hours) and ride.driver() == name)
}

fn Scheme.find_other(self, besides: Size, is_wanted: fn(Ride) -> Bool) -> Size? {
  claim if result is some(found) {
    found != besides and found < @rides.size and is_wanted(@rides[found])
  } else {
    every index, ride in @rides { index == besides or not is_wanted(ride) }
  }

  for index, ride in @rides {
    if index != besides and is_wanted(ride) { return index }
  }

  none
}

spec fn can_move(rides: [Ride], index: Int, ride: Ride, hours: Span, now: Moment) -> Bool {
  ride.status is not :cancelled
    and (ride.driver() is none or now < ride.request.hours.end)
    and now < hours.end
    and every at, other in rides {
      clashes = ride.driver() is not none
        and other.driver() == ride.driver()
        and other.request.hours.overlaps(hours)
        and hours != ride.request.hours
      at == index or not (clashes or other.is_same_journey(Request { ..ride.request, hours }))
    }
}

// A booked ride keeps its driver, who has said yes on the phone, so it's placed as `assign` would
// place it. Any other is left waiting, for `catch_up` to offer.
pub fn Scheme.move_ride(edit self, index: Size, hours: Span, now: Moment) {
  claim succeeds
    == (old @rides.get(index) is some(was) and can_move(old @rides, index, was, hours, now))

  // A move that's refused, or is to the same hours, changes nothing and sends nothing.
  claim if succeeds and (old @rides)[index].request.hours != hours {
    was = (old @rides)[index]
    ride = @rides[index]
    ride.request == Request { ..was.request, hours }
      and ride.estimate == was.estimate
      and ride.real_miles == was.real_miles
      and ride.passes.is_empty()
      and ride.status == if was.driver() is none { :waiting } else { was.status }
  } else {
    identical(self, old self)
  }

  // No other ride moves, and nobody gets their turn at another back.
  claim @rides.size == (old @rides).size and every at, was in old @rides {
    at == index or identical(@rides[at], Ride { ..was, status: @rides[at].status })
  }

  // The only other offers that it withdraws are its own driver's, for the new hours.
  claim every at, was in old @rides {
    at == index
      or keeps_offer(old @rides, @rides, at)
      or (was.asked() == @rides[index].driver() and was.request.hours.overlaps(hours))
  }

  ride = copy @ride(index)
  if ride.status is :cancelled { fail Refusal.is_cancelled(index) }
  if ride.is_over(now) { fail Refusal.is_over(index) }
  if hours.end <= now { fail Refusal.in_the_past }

  request = Request { ..ride.request, hours }
  if @find_other(index, other => other.is_same_journey(request)) is some(twin) {
    fail Refusal.already_entered(twin)
  }

  if hours == ride.request.hours { return }
  if ride.driver() is some(name) {
    if @booking_during(name, hours, index) is some(other) { fail Refusal.clash(name, other) }
    @withdraw_during(name, hours)
    @post.tell(name, index, :booked)
  } else {
    @withdraw(index)
  }

  @rides[index].request = request
  @rides[index].moved_from = ride.request.hours
  @rides[index].passes = Map()
}

// A mistyped number mustn't erase who drove a ride, so one that's over needs `not_driven`.
pub fn Scheme.cancel(edit self, index: Size, now: Moment, not_driven: Bool) {
  claim succeeds
    == (old @rides.get(index) is some(was)
      and (not_driven or was.driver() is none or now < was.request.hours.end))
  claim every at, was in old @rides {
    (@rides[at].status is :cancelled) == ((succeeds and at == index) or was.status is :cancelled)
  }

  claim if succeeds { @rides[index].status is :cancelled } else { identical(self, old self) }
  claim keeps_other_drivers(old @rides, @rides, index)
  claim every at in 0..@rides.size { at == index or keeps_offer(old @rides, @rides, at) }

  if @ride(index).is_over(now) and not not_driven { fail Refusal.may_have_been_driven(index) }
  if @rides[index].holder() is some(name) { @post.tell(name, index, :cancelled) }
  @rides[index].status = :cancelled
  @rides[index].real_miles = none
}

pub fn Scheme.mark_sent(edit self, numbers: Set<Int>) { @post.mark_sent(numbers) }
