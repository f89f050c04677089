// The terms in which Scheme's claims compare the state before a change with the state after it.
part of scheme

spec fn keeps_requests(was: [Ride], now: [Ride]) -> Bool {
  was.size <= now.size and every index, ride in was { now[index].request == ride.request }
}

spec fn keeps_all_but_hours(was: [Ride], now: [Ride]) -> Bool {
  was.size <= now.size and every index, ride in was {
    now[index].request == Request { ..ride.request, hours: now[index].request.hours }
  }
}

spec fn keeps_estimates(was: [Ride], now: [Ride]) -> Bool {
  every index, ride in was { now.get(index)?.estimate == ride.estimate }
}

spec fn keeps_real_miles(was: [Ride], now: [Ride]) -> Bool {
  every index, ride in now {
    if was.get(index) is some(earlier) and earlier.driver() == ride.driver() {
      ride.real_miles == earlier.real_miles
    } else {
      ride.real_miles is none
    }
  }
}

spec fn keeps_drivers(was: [Ride], now: [Ride]) -> Bool {
  every index, ride in now { ride.driver() == was.get(index)?.driver() }
}

spec fn asks_nobody_new(was: [Ride], now: [Ride]) -> Bool {
  every index, ride in now {
    ride.asked() is none or ride.asked() == was.get(index)?.asked()
  }
}

spec fn sets_no_deadline(was: [Ride], now: [Ride]) -> Bool {
  every index, ride in now {
    ride.asked() is none or was.get(index)?.status == ride.status
  }
}

spec fn keeps_offer(was: [Ride], now: [Ride], index: Int) -> Bool {
  if was.get(index)?.asked() is some(name) { now.get(index)?.asked() == name } else { true }
}

spec fn keeps_cancellations(was: [Ride], now: [Ride]) -> Bool {
  every index, ride in now {
    (ride.status is :cancelled) == (was.get(index)?.status is some(:cancelled))
  }
}

spec fn archives_no_ride(was: [Ride], now: [Ride]) -> Bool {
  every index, ride in now {
    ride.status is not :archived(_) or was.get(index)?.status is some(:archived(_))
  }
}

spec fn has_no_double_booking(rides: [Ride]) -> Bool {
  every index, ride in rides {
    every other_index, other in rides {
      if ride.driver() is some(name) and other.driver() == name and other_index != index {
        not ride.request.hours.overlaps(other.request.hours)
      }
    }
  }
}

spec fn keeps_passes(was: [Ride], now: [Ride]) -> Bool {
  every index, ride in now {
    if was.get(index) is some(earlier) {
      identical(ride.passes, earlier.passes)
    } else {
      ride.passes.is_empty()
    }
  }
}

spec fn tells_of_changes(was: Scheme, now: Scheme) -> Bool {
  every index, ride in now.rides {
    earlier = was.rides.get(index)
    every name: Name {
      ((ride.asked() == name) == (earlier?.asked() == name)
          and (ride.driver() == name) == (earlier?.driver() == name))
        or now.post.owes(name, index)
    }
  }
}

spec fn tells_of_moves(was: Scheme, now: Scheme) -> Bool {
  every index, ride in was.rides {
    if ride.holder() is some(name) and now.rides.get(index)?.request.hours != ride.request.hours {
      now.post.owes(name, index)
    }
  }
}

spec fn remembers_moves(was: [Ride], now: [Ride]) -> Bool {
  every index, ride in now {
    if was.get(index) is some(earlier) {
      has_moved = ride.request.hours != earlier.request.hours
      ride.moved_from == if has_moved { earlier.request.hours } else { earlier.moved_from }
    } else {
      ride.moved_from is none
    }
  }
}

spec fn keeps_owing(was: Post, now: Post) -> Bool {
  every name: Name {
    every index: Size {
      if was.owes(name, index) { now.owes(name, index) }
    }
  }
}

spec fn keeps_other_drivers(was: [Ride], now: [Ride], changed: Int) -> Bool {
  now.size == was.size
    and every index, ride in now { index == changed or ride.driver() == was[index].driver() }
}

spec fn keeps_other_entries(was: Map<Name, Driver>, now: Map<Name, Driver>, changed: Name) -> Bool {
  every name: Name { name == changed or identical(now.get(name), was.get(name)) }
}

spec fn keeps_vehicles(was: Map<Name, Driver>, now: Map<Name, Driver>) -> Bool {
  every name, driver in was {
    now.get(name) is some(same) and same.vehicle == driver.vehicle
  }
}

spec fn keeps_miles(was: Map<Name, Driver>, now: Map<Name, Driver>) -> Bool {
  every name, driver in was {
    now.get(name) is some(same) and identical(same.miles_by_day, driver.miles_by_day)
  }
}

spec fn keeps_hours(was: Map<Name, Driver>, now: Map<Name, Driver>) -> Bool {
  every name, driver in was {
    now.get(name) is some(same) and same.free == driver.free and same.busy == driver.busy
  }
}
