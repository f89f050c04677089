// Catching up, which ends overdue offers and chooses who is asked next.
part of scheme

// The driver could take the ride, if they had no other.
spec fn Scheme.is_able(self, name: Name, ride: Ride) -> Bool {
  driver = @drivers.get(name) else return false
  ride.request.needs.seats <= driver.vehicle.seats
    and ride.request.needs.wheelchairs <= driver.vehicle.wheelchairs
    and driver.free.covers(ride.request.hours)
    and not driver.busy.overlaps(ride.request.hours)
    and not ride.passes.has(name)
}

spec fn Scheme.is_suitable(self, name: Name, ride: Ride) -> Bool {
  @is_able(name, ride) and every other in @rides {
    not (other.holder() == name and other.request.hours.overlaps(ride.request.hours))
  }
}

// If anyone is suitable, a suitable driver with the least mileage is asked. Otherwise nobody is.
spec fn Scheme.is_right_to_ask(self, asked: Name?, ride: Ride, mileage: Map<Name, Int>) -> Bool {
  if asked is some(chosen) and not @is_suitable(chosen, ride) { return false }
  every name, _ in @drivers {
    if @is_suitable(name, ride) {
      asked is some(chosen)
        and mileage.get(chosen) is some(least)
        and mileage.get(name) is some(miles)
        and least <= miles
    }
  }
}

// Returns the suitable driver with the least recent mileage. A tie goes to the first by name.
fn Scheme.next_to_ask(self, ride: Ride, mileage: Map<Name, Int>) -> Name? {
  proved require every name, _ in @drivers { mileage.has(name) }
  claim @is_right_to_ask(result, ride, mileage)

  committed = @committed_during(ride.request.hours)
  var best: (Int, Name)? = none
  for name, driver in @drivers {
    invariant if best is some(leader) {
      @is_suitable(leader.1, ride) and mileage[leader.1] == leader.0
    }

    invariant every seen, _ in @drivers {
      if not _rest.has(seen) and @is_suitable(seen, ride) {
        best is some(leader) and leader.0 <= mileage[seen]
      }
    }

    if committed.has(name)
        or ride.passes.has(name)
        or not driver.can_drive(ride.request.hours, ride.request.needs) {
      continue
    }

    rank = (mileage[name], name)
    if best is some(leader) and leader <= rank { continue }
    best = rank
  }

  (try best).1
}

// The deadline runs from now, and not from when the last offer ran out. So however long the
// computer was idle, nobody's turn passes without their being asked.
fn Scheme.offer(edit self, index: Size, now: Moment, mileage: Map<Name, Int>) {
  proved require every name, _ in @drivers { mileage.has(name) }
  spec was = old @rides[index]
  claim if was.status is :waiting and now < was.request.hours.start {
    @rides[index].asked() == (old self).next_to_ask(was, mileage)
      and (old self).is_right_to_ask(@rides[index].asked(), was, mileage)
  } else {
    identical(self, old self)
  }

  claim every other, ride in @rides { other == index or identical(ride, (old @rides)[other]) }
  claim @is_at_most_offered(was, @rides[index], now)
  claim identical(@drivers, old @drivers) and @rides.size == (old @rides).size

  ride = @rides[index]
  pickup = ride.request.hours.start
  if ride.status is not :waiting or pickup <= now { return }
  name = @next_to_ask(ride, mileage) else return
  deadline = @deadline_from(now, pickup)
  @post.tell(name, index, :offer(deadline))
  @rides[index].status = :offered(name, deadline)
}

fn Scheme.deadline_from(self, now: Moment, pickup: Moment) -> Moment {
  min(now + @answer_time, pickup)
}

// A driver's time to answer doesn't run while a crash or a broken outbox keeps the offer from them.
fn Scheme.extend_if_unsent(edit self, index: Size, now: Moment) {
  :offered(name, deadline) = @rides[index].status else return
  extended = @deadline_from(now, @rides[index].request.hours.start)
  if deadline < extended and @post.owes(name, index) {
    @post.tell(name, index, :offer(extended))
    @rides[index].status = :offered(name, extended)
  }
}

fn Scheme.expire_if_overdue(edit self, index: Size, now: Moment) {
  :offered(name, deadline) = @rides[index].status else return
  if now < deadline { return }
  @post.tell(name, index, :expired)
  @rides[index].passes[name] = :no_answer
  @rides[index].status = :waiting
}

fn Scheme.archive_if_over(edit self, index: Size, now: Moment) {
  :booked(name) = @rides[index].status else return
  if @rides[index].is_over(now) { @rides[index].status = :archived(name) }
}

// Nothing is left to do at this moment: no offer is overdue, and no ride that still needs a driver
// has one who could be asked.
pub spec fn Scheme.is_caught_up(self, now: Moment) -> Bool {
  every ride in @rides {
    match ride.status {
      :offered(_, deadline) => now < deadline
      :waiting => ride.request.hours.start <= now
        or every name, _ in @drivers { not @is_suitable(name, ride) }
      :booked(_) => now < ride.request.hours.end
      :archived(_) | :cancelled => true
    }
  }
}

spec fn archives_only_if_over(was: Ride, ride: Ride, now: Moment) -> Bool {
  ride.status is not :archived(_) or was.status is :archived(_) or ride.request.hours.end <= now
}

// An offer is only taken from a driver once its time is up, and nobody else loses their turn.
spec fn expires_only_if_overdue(was: Ride, ride: Ride, now: Moment) -> Bool {
  if was.status is :offered(name, deadline) and ride.asked() != name {
    deadline <= now and every other: Name {
      ride.passes.has(other) == (other == name or was.passes.has(other))
    }
  } else {
    identical(ride.passes, was.passes)
  }
}

// An offer that has been written stands until the deadline in its letter, and no longer.
spec fn keeps_to_deadline(was: Scheme, index: Size, ride: Ride, now: Moment) -> Bool {
  some(:offered(name, deadline)) = was.rides.get(index)?.status else return true
  if was.post.owes(name, index) { return true }
  if now < deadline {
    ride.status == :offered(name, deadline)
  } else {
    ride.asked() != name and ride.passes.get(name) is some(:no_answer)
  }
}

// Does all that has fallen due. Overdue offers expire first, as that frees their drivers. Then
// the most urgent ride has the first pick.
pub fn Scheme.catch_up(edit self, now: Moment) {
  spec was = old @rides
  claim @is_caught_up(now)
  claim @rides.size == was.size
  claim every index, ride in @rides { expires_only_if_overdue(was[index], ride, now) }
  claim every index, ride in @rides { archives_only_if_over(was[index], ride, now) }

  claim every index, ride in @rides { keeps_to_deadline(old self, index, ride, now) }

  // Each new offer lasts for the scheme's answer time, or until the pickup if that's sooner.
  claim every index, ride in @rides {
    if ride.status is :offered(name, deadline) and was[index].asked() != name {
      deadline == min(now + @answer_time, ride.request.hours.start)
    }
  }

  // Each new offer goes to a driver who can take it, least recent mileage first.
  claim every index, ride in @rides {
    if ride.asked() is some(name) and was[index].asked() != name {
      @is_able(name, ride) and @skips_nobody(index, was, date_of(now))
    }
  }

  // A ride never goes without because a later one had the first pick.
  claim every index, ride in @rides {
    if ride.status is :waiting and now < ride.request.hours.start {
      @skips_nobody(index, was, date_of(now))
    }
  }

  @expire_and_archive(now)
  spec before_offers = @rides
  @offer_all_waiting(now)
  proof expired_offers_count_for_nobody(self, was, before_offers, date_of(now))
}

fn Scheme.expire_and_archive(edit self, now: Moment) {
  spec was = old @rides
  claim @rides.size == was.size
  claim every index, ride in @rides { expires_only_if_overdue(was[index], ride, now) }
  claim every index, ride in @rides { archives_only_if_over(was[index], ride, now) }
  claim every ride in @rides {
    if ride.status is :offered(_, deadline) { now < deadline }
  }

  claim every ride in @rides {
    if ride.status is :booked(_) { now < ride.request.hours.end }
  }

  claim every index, ride in @rides { keeps_to_deadline(old self, index, ride, now) }

  for index in 0..@rides.size {
    invariant every at in index..was.size {
      identical(@rides[at], was[at])
        and every name: Name { @post.owes(name, at) == (old @post).owes(name, at) }
    }

    @extend_if_unsent(index, now)
    @expire_if_overdue(index, now)
    @archive_if_over(index, now)
  }
}

// All that happened to the ride, if anything, is that it was waiting and is now on offer.
spec fn Scheme.is_at_most_offered(self, was: Ride, ride: Ride, now: Moment) -> Bool {
  identical(ride.passes, was.passes)
    and ride.request == was.request
    and ride.estimate == was.estimate
    and ride.real_miles == was.real_miles
    and (ride.status == was.status
      or (was.status is :waiting
        and ride.status is :offered(_, deadline)
        and now < deadline
        and deadline == min(now + @answer_time, ride.request.hours.start)))
}

fn Scheme.offer_all_waiting(edit self, now: Moment) {
  spec was = old @rides
  claim identical(@drivers, old @drivers)
  claim @rides.size == was.size
    and every index, ride in @rides { @is_at_most_offered(was[index], ride, now) }
  claim every index, ride in was {
    if ride.status is :waiting { @had_its_pick(index, was, now) }
  }

  today = date_of(now)
  var mileage = @mileage(today)
  queue = @in_time_order(ride => ride.status is :waiting)
  for done, index in queue {
    invariant is_recent_mileage(mileage, @drivers, @rides, today)
    invariant @has_picked_fairly(queue[..done], was, now)

    spec before = self
    prove not queue[..done].has(index) and @rides[index].status is :waiting
    @offer(index, now, mileage)
    proof one_more_pick(before, self, queue, done, was, mileage, now)
    count_ride(edit mileage, @rides[index], today)  // Each offer counts before the next is made.
  }
}
