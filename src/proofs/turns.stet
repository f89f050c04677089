// What it means for each offer to go by the mileage at its own moment, and lemmas to prove it.
part of scheme

// The driver held ride `at` by the time that ride `index` had its pick: either they held it already
// in `was`, or it was offered to them first.
spec fn held_by_then(rides: [Ride], at: Int, name: Name, index: Int, was: [Ride]) -> Bool {
  rides.get(at)?.holder() == name
    and (was.get(at)?.holder() == name or goes_before(rides, at, index))
}

// What the driver's rides added to their mileage at the moment when ride `index` had its pick.
spec fn miles_by_then(rides: [Ride], name: Name, index: Int, was: [Ride], today: Date) -> Int {
  opaque
  range_list(0, rides.size).sum(at => {
    if held_by_then(rides, at, name, index, was) { miles_that_count(rides[at], today) } else { 0 }
  })
}

// By then, the driver held a ride that clashes with this one.
spec fn Scheme.is_taken_first(self, name: Name, index: Int, was: [Ride]) -> Bool {
  any at, other in @rides {
    at != index
      and held_by_then(@rides, at, name, index, was)
      and other.request.hours.overlaps(@rides[index].request.hours)
  }
}

// Whoever could drive this ride, and had less mileage at that moment than the driver who was asked,
// was taken first by another ride. If nobody was asked, that goes for all who could drive it.
spec fn Scheme.skips_nobody(self, index: Int, was: [Ride], today: Date) -> Bool {
  ride = @rides.get(index) else return true
  every name, driver in @drivers {
    not @is_able(name, ride)
      or (ride.asked() is some(chosen)
        and @drivers.get(chosen) is some(first)
        and first.recent_other_miles(today) + miles_by_then(@rides, chosen, index, was, today)
          <= driver.recent_other_miles(today) + miles_by_then(@rides, name, index, was, today))
      or @is_taken_first(name, index, was)
  }
}

spec fn Scheme.had_its_pick(self, index: Int, was: [Ride], now: Moment) -> Bool {
  ride = @rides.get(index) else return true
  if ride.request.hours.start <= now { return ride.status is :waiting }
  (ride.asked() is none or (ride.asked() is some(name) and @is_able(name, ride)))
    and @skips_nobody(index, was, date_of(now))
}

// Each of the `picked` rides has had a fair pick, and no other ride has been offered since `was`.
spec fn Scheme.has_picked_fairly(self, picked: [Size], was: [Ride], now: Moment) -> Bool {
  (every at, ride in @rides { was.get(at)?.status == ride.status or picked.has(at) })
    and every at in picked { @had_its_pick(at, was, now) }
}

// All that happened from `before` to `after` is that ride `index`, which was waiting, had its pick.
spec fn is_one_pick(before: [Ride], after: [Ride], index: Int) -> Bool {
  after.size == before.size
    and 0 <= index < before.size
    and before[index].status is :waiting
    and identical(after[index], Ride { ..before[index], status: after[index].status })
    and every at, ride in after { at == index or identical(ride, before[at]) }
}

proof fn same_rides_same_miles(
  ours: [Ride],
  our_was: [Ride],
  theirs: [Ride],
  their_was: [Ride],
  name: Name,
  index: Int,
  today: Date,
) {
  require ours.size == theirs.size
  require every at in 0..ours.size {
    held_by_then(ours, at, name, index, our_was) == held_by_then(theirs, at, name, index, their_was)
      and miles_that_count(ours[at], today) == miles_that_count(theirs[at], today)
  }

  claim miles_by_then(ours, name, index, our_was, today)
    == miles_by_then(theirs, name, index, their_was, today)
}

// While no later ride has been offered, the mileage by then is the mileage now.
proof fn miles_by_now(rides: [Ride], name: Name, index: Int, was: [Ride], today: Date) {
  require every at, ride in rides {
    held_by_then(rides, at, name, index, was) == (ride.holder() == name)
  }

  claim miles_by_then(rides, name, index, was, today) == miles_on_rides(rides, name, today)
}

// A pick changes nothing about the moment of that pick, or of an earlier one.
proof fn a_pick_leaves_the_past(
  before: [Ride],
  after: [Ride],
  picked: Int,
  index: Int,
  was: [Ride],
  today: Date,
) {
  require is_one_pick(before, after, picked)
  require was.get(picked) is some(ride) and ride.status is :waiting
  require index == picked or goes_before(before, index, picked)

  claim every name: Name {
    miles_by_then(after, name, index, was, today) == miles_by_then(before, name, index, was, today)
  } by {
    same_rides_same_miles(after, was, before, was, name, index, today)
  }
}

proof fn a_pick_adds_its_miles(before: [Ride], after: [Ride], picked: Int, today: Date) {
  require is_one_pick(before, after, picked)

  claim every name: Name {
    miles_on_rides(after, name, today)
      == miles_on_rides(before, name, today)
        + if after[picked].holder() == name { miles_that_count(after[picked], today) } else { 0 }
  }
}

// One step of `offer_all_waiting`, in which the next ride of the queue has its pick.
proof fn one_more_pick(
  before: Scheme,
  after: Scheme,
  queue: [Size],
  done: Size,
  was: [Ride],
  mileage: Map<Name, Int>,
  now: Moment,
) {
  require done < queue.size and was.size == before.rides.size
  require every at in queue { at < was.size and was[at].status is :waiting }
  require every earlier in 0..done { goes_before(before.rides, queue[earlier], queue[done]) }
  require before.has_picked_fairly(queue[..done], was, now)
  require is_recent_mileage(mileage, before.drivers, before.rides, date_of(now))

  require identical(after.drivers, before.drivers)
  require is_one_pick(before.rides, after.rides, queue[done])
  require if now < before.rides[queue[done]].request.hours.start {
    before.is_right_to_ask(after.rides[queue[done]].asked(), before.rides[queue[done]], mileage)
  } else {
    after.rides[queue[done]].status is :waiting
  }

  claim after.has_picked_fairly(queue[..done + 1], was, now)
  claim every name: Name {
    ride = after.rides[queue[done]]
    miles_on_rides(after.rides, name, date_of(now))
      == miles_on_rides(before.rides, name, date_of(now))
        + if ride.holder() == name { miles_that_count(ride, date_of(now)) } else { 0 }
  }

  index = queue[done]
  today = date_of(now)
  prove every at, ride in before.rides {
    ride.status == was[at].status or goes_before(before.rides, at, index)
  }

  prove every name: Name {
    miles_by_then(before.rides, name, index, was, today)
      == miles_on_rides(before.rides, name, today)
  } by {
    miles_by_now(before.rides, name, index, was, today)
  }

  a_pick_leaves_the_past(before.rides, after.rides, index, index, was, today)
  prove every name, driver in after.drivers {
    mileage[name]
      == driver.recent_other_miles(today) + miles_by_then(after.rides, name, index, was, today)
  }

  prove every name, _ in after.drivers {
    if before.is_able(name, before.rides[index])
        and not before.is_suitable(name, before.rides[index]) {
      after.is_taken_first(name, index, was)
    }
  }

  prove after.had_its_pick(index, was, now)

  // A pick that was fair at its own moment stays so, whatever is offered after it.
  prove every at in queue[..done] { after.had_its_pick(at, was, now) } by {
    a_pick_leaves_the_past(before.rides, after.rides, index, at, was, today)
  }

  a_pick_adds_its_miles(before.rides, after.rides, index, today)
}

// Nobody is asked again about an offer that has just run out. So the picks are as fair when they're
// judged from `was` as from `before_offers`, when those offers had gone.
proof fn expired_offers_count_for_nobody(
  scheme: Scheme,
  was: [Ride],
  before_offers: [Ride],
  today: Date,
) {
  require every at, ride in scheme.rides {
    if ride.holder() is some(name) {
      (was.get(at)?.holder() == name) == (before_offers.get(at)?.holder() == name)
    }
  }

  claim every index in 0..scheme.rides.size {
    if scheme.skips_nobody(index, before_offers, today) { scheme.skips_nobody(index, was, today) }
  }

  prove every index in 0..scheme.rides.size {
    every name: Name {
      miles_by_then(scheme.rides, name, index, was, today)
        == miles_by_then(scheme.rides, name, index, before_offers, today)
    }
  }
}
