// What it means for each offer to go by the mileage at its own moment, and lemmas to prove it.
part of scheme

// The driver held ride `at` by the time that ride `index` had its pick: either they held it already
// in `was`, or it was offered to them first.
spec fn held_by_then(rides: [Ride], at: Int, name: Name, index: Int, was: [Ride]) -> Bool {
  rides.get(at)?.holder() == name
    and (was.get(at)?.holder() == name or goes_before(rides, at, index))
}

// What the driver's rides added to their mileage at the moment when ride `index` had its pick.
spec fn miles_by_then(rides: [Ride], name: Name, index: Int, was: [Ride], today: Date) -> Int {
  opaque
  range_list(0, rides.size).sum(at => {
    if held_by_then(rides, at, name, index, was) { miles_that_count(rides[at], today) } else { 0 }
  })
}

// By then, the driver held a ride that clashes with this one.
spec fn Scheme.is_taken_first(self, name: Name, index: Int, was: [Ride]) -> Bool {
  any at, other in @rides {
    at != index
      and held_by_then(@rides, at, name, index, was)
      and other.request.hours.overlaps(@rides[index].request.hours)
  }
}

// Whoever could drive this ride, and had less mileage at that moment than the driver who was asked,
// was taken first by another ride. If nobody was asked, that goes for all who could drive it.
spec fn Scheme.skips_nobody(self, index: Int, was: [Ride], today: Date) -> Bool {
  ride = @rides.get(index) else return true
  every name, driver in @drivers {
    not @is_able(name, ride)
      or (ride.asked() is some(chosen)
        and @drivers.get(chosen) is some(first)
        and first.recent_other_miles(today) + miles_by_then(@rides, chosen, index, was, today)
          <= driver.recent_other_miles(today) + miles_by_then(@rides, name, index, was, today))
      or @is_taken_first(name, index, was)
  }
}

spec fn Scheme.had_its_pick(self, index: Int, was: [Ride], now: Moment) -> Bool {
  ride = @rides.get(index) else return true
  if ride.request.hours.start <= now { return ride.status is :waiting }
  (ride.asked() is none or (ride.asked() is some(name) and @is_able(name, ride)))
    and @skips_nobody(index, was, date_of(now))
}

// All that happened from `before` to `after` is that ride `index`, which was waiting, had its pick.
spec fn is_one_pick(before: [Ride], after: [Ride], index: Int) -> Bool {
  after.size == before.size
    and 0 <= index < before.size
    and before[index].status is :waiting
    and identical(after[index], Ride { ..before[index], status: after[index].status })
    and every at, ride in after { at == index or identical(ride, before[at]) }
}

proof fn same_rides_same_miles(
  ours: [Ride],
  our_was: [Ride],
  theirs: [Ride],
  their_was: [Ride],
  name: Name,
  index: Int,
  today: Date,
) {
  require ours.size == theirs.size
  require every at in 0..ours.size {
    held_by_then(ours, at, name, index, our_was) == held_by_then(theirs, at, name, index, their_was)
      and miles_that_count(ours[at], today) == miles_that_count(theirs[at], today)
  }

  claim miles_by_then(ours, name, index, our_was, today)
    == miles_by_then(theirs, name, index, their_was, today)
}

// While no later ride has been offered, the mileage by then is the mileage now.
proof fn miles_by_now(rides: [Ride], name: Name, index: Int, was: [Ride], today: Date) {
  require every at, ride in rides {
    held_by_then(rides, at, name, index, was) == (ride.holder() == name)
  }

  claim miles_by_then(rides, name, index, was, today) == miles_on_rides(rides, name, today)
}

// A pick changes nothing about the moment of that pick, or of an earlier one.
proof fn a_pick_leaves_the_past(
  before: [Ride],
  after: [Ride],
  picked: Int,
  index: Int,
  was: [Ride],
  today: Date,
) {
  require is_one_pick(before, after, picked)
  require was.get(picked) is some(ride) and ride.status is :waiting
  require index == picked or goes_before(before, index, picked)

  claim every name: Name {
    miles_by_then(after, name, index, was, today) == miles_by_then(before, name, index, was, today)
  } by {
    same_rides_same_miles(after, was, before, was, name, index, today)
  }
}

proof fn a_pick_adds_its_miles(before: [Ride], after: [Ride], picked: Int, today: Date) {
  require is_one_pick(before, after, picked)

  claim every name: Name {
    miles_on_rides(after, name, today)
      == miles_on_rides(before, name, today)
        + if after[picked].holder() == name { miles_that_count(after[picked], today) } else { 0 }
  }
}
