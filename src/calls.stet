// Which rides need a phone call, and who is worth ringing.
import ./drivers { Name }
import ./rides { Ride }
import ./scheme { Scheme }

// With less time than this to go, an unanswered offer is too slow a way to find a driver.
const urgent_within = 24h

pub type Reason =
  | missed  // It has no driver, and the pickup time has come. It may have been given back since.
  | nobody_to_ask
  | urgent(Name)  // It's on offer, but the pickup is soon.
  | offer_unsent(Name)

// A missed ride stays on the list until it's cancelled or assigned, so that someone sees it.
fn reason_to_call(scheme: Scheme, index: Size, now: Moment) -> Reason? {
  ride = scheme.rides[index]
  pickup = ride.request.hours.start
  match ride.status {
    :waiting => if pickup <= now { :missed } else { :nobody_to_ask }
    :offered(name, _) if scheme.post.owes(name, index) => :offer_unsent(name)
    :offered(name, _) if pickup - now <= urgent_within => :urgent(name)
    :offered(_, _) | :booked(_) | :archived(_) | :cancelled => none
  }
}

// `ride` is the ride's index.
pub data Call { ride: Size, reason: Reason }

// A ride on offer needs one if its driver hasn't been told, or there's a day or less to go.
spec fn needs_a_call(scheme: Scheme, index: Size, now: Moment) -> Bool {
  ride = scheme.rides.get(index) else return false
  match ride.status {
    :waiting => true
    :offered(name, _) => scheme.post.owes(name, index) or ride.request.hours.start - now <= 24h
    :booked(_) | :archived(_) | :cancelled => false
  }
}

spec fn has_true_reason(scheme: Scheme, call: Call, now: Moment) -> Bool {
  ride = scheme.rides.get(call.ride) else return false
  match call.reason {
    :missed => ride.holder() is none and ride.request.hours.start <= now
    :nobody_to_ask => ride.holder() is none and now < ride.request.hours.start
    :urgent(name) => ride.asked() == name and not scheme.post.owes(name, call.ride)
    :offer_unsent(name) => ride.asked() == name and scheme.post.owes(name, call.ride)
  }
}

// Returns the calls to make, earliest pickup first.
pub fn calls_needed(scheme: Scheme, now: Moment) -> List<Call> {
  // No ride is forgotten.
  claim every index, ride in scheme.rides {
    ride.status is :cancelled | :offered(_, _) | :booked(_) | :archived(_)
      or result.any(call => call.ride == index)
  }

  claim every index in 0..scheme.rides.size {
    if needs_a_call(scheme, index, now) { result.any(call => call.ride == index) }
  }

  claim every call in result { needs_a_call(scheme, call.ride, now) }
  claim every call in result { has_true_reason(scheme, call, now) }
  claim every later in 0..result.size {
    every earlier in 0..later {
      scheme.rides[result[earlier].ride].request.hours.start
        <= scheme.rides[result[later].ride].request.hours.start
    }
  }

  var calls = List<Call>()
  for index in 0..scheme.rides.size {
    // The prover doesn't always find this by itself.
    invariant every seen in 0..index {
      if needs_a_call(scheme, seen, now) { calls.any(call => call.ride == seen) }
    }

    if reason_to_call(scheme, index, now) is some(reason) {
      calls.push(Call { ride: index, reason })
    }
  }

  calls.sorted_by(call => scheme.rides[call.ride].request.hours.start)
}

spec fn is_worth_ringing(scheme: Scheme, name: Name, ride: Ride) -> Bool {
  driver = scheme.drivers.get(name) else return false
  ride.request.needs.seats <= driver.vehicle.seats
    and ride.request.needs.wheelchairs <= driver.vehicle.wheelchairs
    and ride.passes.get(name) is not some(:declined)
    and every other in scheme.rides {
      not (other.driver() == name and other.request.hours.overlaps(ride.request.hours))
    }
}

// Returns the drivers who could be assigned the ride and haven't refused it, least mileage first.
pub fn worth_ringing(scheme: Scheme, index: Size, mileage: Map<Name, Int>) -> List<Name> {
  claim every name: Name {
    result.has(name) == is_worth_ringing(scheme, name, scheme.rides[index])
  }

  claim every later in 0..result.size {
    every earlier in 0..later { mileage[result[earlier]] <= mileage[result[later]] }
  }

  ride = scheme.rides[index]
  during = scheme.rides.filter(other => other.request.hours.overlaps(ride.request.hours))
  booked = Set.of(during.filter_map(other => other.driver()))
  names = scheme.drivers.keys().filter(name => {
    scheme.drivers[name].has_room_for(ride.request.needs)
      and ride.passes.get(name) is not some(:declined)
      and not booked.has(name)
  })

  names.sorted().sorted_by(name => mileage[name])
}
