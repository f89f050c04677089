// Entering a ride, and what a coordinator or a driver can then do to it.
part of scheme

// Returns the new ride's index.
pub fn Scheme.add_ride(edit self, request: Request, now: Moment, estimate: Miles? = none) -> Size {
  claim succeeds
    == (now < request.hours.end and not (old @rides).any(ride => ride.is_same_journey(request)))
  claim if succeeds {
    result == (old @rides).size
      and @rides.get(result) is some(ride)
      and ride.request == request
      and ride.estimate == estimate
  }

  if request.hours.end <= now { fail Refusal.in_the_past }
  if @rides.find_where(ride => ride.is_same_journey(request)) is some(index) {
    fail Refusal.already_entered(index)
  }

  @rides.push(Ride { request, estimate })
  @rides.size - 1
}

pub fn Scheme.set_estimate(edit self, index: Size, miles: Miles) {
  claim succeeds == (old @rides.get(index) is some(was) and was.status is not :cancelled)

  // Nothing else changes, so no offer moves and nobody is written to.
  claim identical(@drivers, old @drivers) and @post == old @post
  claim @rides.size == (old @rides).size and every at, was in old @rides {
    identical(
      @rides[at],
      if succeeds and at == index { Ride { ..was, estimate: miles } } else { was },
    )
  }

  if @ride(index).status is :cancelled { fail Refusal.is_cancelled(index) }
  @rides[index].estimate = miles
}

// Returns the driver who drove them.
pub fn Scheme.set_real_miles(edit self, index: Size, miles: Miles, now: Moment) -> Name {
  claim succeeds
    == (old @rides.get(index) is some(was)
      and was.driver() is not none
      and was.request.hours.end <= now)
  claim if succeeds { @rides[index].driver() == result }

  // Nothing else changes, so no offer moves and nobody is written to.
  claim identical(@drivers, old @drivers) and @post == old @post
  claim @rides.size == (old @rides).size and every at, was in old @rides {
    identical(
      @rides[at],
      if succeeds and at == index { Ride { ..was, real_miles: miles } } else { was },
    )
  }

  if not @ride(index).is_over(now) { fail Refusal.not_over(index) }
  @rides[index].real_miles = miles
  @rides[index].driver() else panic("a ride that's over has a driver")
}

// Accepting twice is the same as accepting once.
pub fn Scheme.accept(edit self, index: Size, name: Name, now: Moment) {
  // It takes an open offer to this very driver, and an answer before the deadline.
  claim succeeds
    == (@drivers.has(name)
      and old @rides.get(index) is some(was)
      and (was.driver() == name
        or (was.status is :offered(asked, deadline) and asked == name and now < deadline)))
  claim if succeeds { @rides[index].driver() == name } else { identical(self, old self) }
  claim keeps_other_drivers(old @rides, @rides, index)
  claim every at in 0..@rides.size { at == index or keeps_offer(old @rides, @rides, at) }

  _ = @driver(name)
  ride = @ride(index)
  if ride.driver() == name { return }
  match ride.status {
    :offered(driver, deadline) if driver == name => {
      if deadline <= now { fail Refusal.too_late(name, index) }
      @post.tell(name, index, :booked)
      @rides[index].status = :booked(name)
    }
    :cancelled => fail Refusal.is_cancelled(index)
    _ if ride.passes.get(name) is some(:no_answer) => fail Refusal.too_late(name, index)
    else => fail Refusal.not_offered(name, index)
  }
}

// Turns down an offer, or gives back a booking. A refusal that comes after its offer has run out
// only notes that there's no use in ringing that driver.
pub fn Scheme.decline(edit self, index: Size, name: Name, now: Moment) {
  claim succeeds
    == (@drivers.has(name)
      and old @rides.get(index) is some(was)
      and if was.driver() == name {
        now < was.request.hours.end
      } else {
        was.asked() == name or was.passes.has(name)
      })

  // It costs nobody else their turn.
  claim every at in 0..@rides.size { at == index or keeps_offer(old @rides, @rides, at) }
  claim every at, was in old @rides {
    every other: Name {
      @rides[at].passes.get(other)
        == if succeeds and at == index and other == name {
          Pass.declined
        } else {
          was.passes.get(other)
        }
    }
  }

  // Nobody's refusal takes a ride from another driver, or gives one to anybody.
  claim every at, was in old @rides {
    @rides[at].driver()
      == if succeeds and at == index and was.driver() == name { none } else { was.driver() }
  }

  _ = @driver(name)
  ride = @ride(index)
  if ride.holder() == name {
    if ride.is_over(now) { fail Refusal.is_over(index) }
    @post.tell(name, index, :declined)
    @rides[index].status = :waiting
    @rides[index].real_miles = none  // It may have been entered while a wrong clock had it over.
  } else if not ride.passes.has(name) {
    fail Refusal.not_offered(name, index)
  }

  @rides[index].passes[name] = :declined
}

// Books a driver who has said yes on the phone, whatever their free hours and place in line.
pub fn Scheme.assign(edit self, index: Size, name: Name, now: Moment) {
  // Any driver who has the room, and hasn't agreed to another ride then, can have a driverless one.
  claim if @drivers.get(name) is some(driver)
      and old @rides.get(index) is some(was)
      and was.status is :waiting | :offered(_, _) {
    succeeds
      == (driver.has_room_for(was.request.needs) and every other in old @rides {
        not (other.driver() == name and other.request.hours.overlaps(was.request.hours))
      })
  }

  // Assigning a driver their own ride is the same as doing it once, until it's over.
  claim if old @rides.get(index) is some(was) and was.driver() == name {
    succeeds == (now < was.request.hours.end) and identical(self, old self)
  }

  // It never takes a ride from another driver.
  claim if succeeds {
    (old @rides)[index].driver() is none or (old @rides)[index].driver() == name
  }

  claim if succeeds { @rides[index].driver() == name } else { identical(self, old self) }
  claim keeps_other_drivers(old @rides, @rides, index)

  // The only other offers that it withdraws are this driver's, for the same time.
  claim every at, was in old @rides {
    at == index
      or keeps_offer(old @rides, @rides, at)
      or (was.asked() == name and was.request.hours.overlaps(@rides[index].request.hours))
  }

  request = copy @ride(index).request
  has_room = @driver(name).has_room_for(request.needs)
  if @rides[index].is_over(now) { fail Refusal.is_over(index) }
  if @rides[index].driver() is some(driver) {
    if driver == name { return }
    fail Refusal.is_booked(driver, index)
  }

  if @rides[index].status is :cancelled { fail Refusal.is_cancelled(index) }
  if not has_room { fail Refusal.no_room(name, index) }
  @place_driver(index, name, request.hours)
}

// Books the driver for the ride in those hours, which are its own or the ones that it's moving to.
// Their offers give way to it, and so does any offer of it, but their other bookings don't.
fn Scheme.place_driver(edit self, index: Size, name: Name, hours: Span) {
  proved require @drivers.get(name) is some(driver)
    and @rides.get(index) is some(ride)
    and (ride.driver() == name
      or (ride.status is :waiting | :offered(_, _)
        and hours == ride.request.hours
        and driver.has_room_for(ride.request.needs)))

  claim if succeeds { @post.owes(name, index) } else { identical(self, old self) }
  claim if succeeds {
    every at, was in old @rides {
      @rides[at].status
        == if at == index and was.driver() is none {
          :booked(name)
        } else if was.asked() == name and was.request.hours.overlaps(hours) {
          :waiting
        } else {
          was.status
        }
    }
  }

  // It's then their only ride in those hours.
  claim if succeeds {
    @rides[index].status is :booked(placed) | :archived(placed) and placed == name
  }

  claim if succeeds {
    every at, other in @rides {
      if other.status is :offered(holder, _) | :booked(holder) | :archived(holder)
          and holder == name
          and at != index {
        other.request.hours.end <= hours.start or hours.end <= other.request.hours.start
      }
    }
  }

  if @booking_during(name, hours, index) is some(other) { fail Refusal.clash(name, other) }
  @withdraw(index)
  @withdraw_during(name, hours)
  prove every message in @post.unsent { message.ride != index or message.news is not :offer(_) }
  @post.tell(name, index, :booked)
  if @rides[index].driver() is none { @rides[index].status = :booked(name) }
}

// Withdraws the driver's offers in those hours.
fn Scheme.withdraw_during(edit self, name: Name, hours: Span) {
  claim identical(@drivers, old @drivers) and @rides.size == (old @rides).size
  claim every at, was in old @rides {
    is_in_the_way = was.asked() == name and was.request.hours.overlaps(hours)
    @rides[at].status == if is_in_the_way { :waiting } else { was.status }
  }

  for index in 0..@rides.size {
    if @rides[index].asked() == name and @rides[index].request.hours.overlaps(hours) {
      @withdraw(index)
    }
  }
}

// Returns the index of another ride that the driver has agreed to in those hours.
fn Scheme.booking_during(self, name: Name, hours: Span, besides: Size) -> Size? {
  @find_other(besides, ride => ride.request.hours.overlaps(hours) and ride.driver() == name)
}

fn Scheme.find_other(self, besides: Size, is_wanted: fn(Ride) -> Bool) -> Size? {
  claim if result is some(found) {
    found != besides and found < @rides.size and is_wanted(@rides[found])
  } else {
    every index, ride in @rides { index == besides or not is_wanted(ride) }
  }

  for index, ride in @rides {
    if index != besides and is_wanted(ride) { return index }
  }

  none
}

spec fn can_move(rides: [Ride], index: Int, ride: Ride, hours: Span, now: Moment) -> Bool {
  ride.status is not :cancelled
    and (ride.driver() is none or now < ride.request.hours.end)
    and now < hours.end
    and every at, other in rides {
      clashes = ride.driver() is not none
        and other.driver() == ride.driver()
        and other.request.hours.overlaps(hours)
        and hours != ride.request.hours
      at == index or not (clashes or other.is_same_journey(Request { ..ride.request, hours }))
    }
}

// A booked ride keeps its driver, who has said yes on the phone. Any other is left waiting, for
// `catch_up` to offer.
pub fn Scheme.move_ride(edit self, index: Size, hours: Span, now: Moment) {
  claim succeeds
    == (old @rides.get(index) is some(was) and can_move(old @rides, index, was, hours, now))

  // A move that's refused, or is to the same hours, changes nothing and sends nothing.
  claim if succeeds and (old @rides)[index].request.hours != hours {
    was = (old @rides)[index]
    ride = @rides[index]
    ride.request == Request { ..was.request, hours }
      and ride.estimate == was.estimate
      and ride.real_miles == was.real_miles
      and ride.passes.is_empty()
      and ride.status == if was.driver() is none { :waiting } else { was.status }
  } else {
    identical(self, old self)
  }

  // No other ride moves, and nobody gets their turn at another back.
  claim @rides.size == (old @rides).size and every at, was in old @rides {
    at == index or identical(@rides[at], Ride { ..was, status: @rides[at].status })
  }

  // The only other offers that it withdraws are its own driver's, for the new hours.
  claim every at, was in old @rides {
    at == index
      or keeps_offer(old @rides, @rides, at)
      or (was.asked() == @rides[index].driver() and was.request.hours.overlaps(hours))
  }

  ride = copy @ride(index)
  if ride.status is :cancelled { fail Refusal.is_cancelled(index) }
  if ride.is_over(now) { fail Refusal.is_over(index) }
  if hours.end <= now { fail Refusal.in_the_past }

  request = Request { ..ride.request, hours }
  if @find_other(index, other => other.is_same_journey(request)) is some(twin) {
    fail Refusal.already_entered(twin)
  }

  if hours == ride.request.hours { return }
  if ride.driver() is some(name) {
    @place_driver(index, name, hours)
    prove @rides[index].status == ride.status
  } else {
    @withdraw(index)
    prove @rides[index].status is :waiting
  }

  @rides[index].request = request
  @rides[index].moved_from = ride.request.hours
  @rides[index].passes = Map()
}

// A mistyped number mustn't erase who drove a ride, so one that's over needs `not_driven`.
pub fn Scheme.cancel(edit self, index: Size, now: Moment, not_driven: Bool) {
  claim succeeds
    == (old @rides.get(index) is some(was)
      and (not_driven or was.driver() is none or now < was.request.hours.end))
  claim every at, was in old @rides {
    (@rides[at].status is :cancelled) == ((succeeds and at == index) or was.status is :cancelled)
  }

  claim if succeeds { @rides[index].status is :cancelled } else { identical(self, old self) }
  claim keeps_other_drivers(old @rides, @rides, index)
  claim every at in 0..@rides.size { at == index or keeps_offer(old @rides, @rides, at) }

  if @ride(index).is_over(now) and not not_driven { fail Refusal.needs_not_driven(index) }
  if @rides[index].holder() is some(name) { @post.tell(name, index, :cancelled) }
  @rides[index].status = :cancelled
  @rides[index].real_miles = none
}
