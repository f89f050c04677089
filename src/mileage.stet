// Recent mileage, which decides who is asked. It's worked out afresh from who holds each ride, so
// there's nothing to put right when a ride changes hands.
import time { Date }
import ./drivers { Driver, Miles, Name, recent_days }
import ./rides { Ride }

// What a ride adds to the mileage of whoever has it, or its offer.
pub spec fn miles_that_count(ride: Ride, today: Date) -> Int {
  if ride.pickup_date().day_number() < today.day_number() - 27 { return 0 }
  if ride.real_miles is some(miles) { return Int(miles) }
  if ride.estimate is some(miles) { Int(miles) } else { 0 }
}

pub spec fn miles_on_rides(rides: [Ride], name: Name, today: Date) -> Int {
  rides.sum(ride => if ride.holder() == name { miles_that_count(ride, today) } else { 0 })
}

pub spec fn is_recent_mileage(
  mileage: Map<Name, Int>,
  drivers: Map<Name, Driver>,
  rides: [Ride],
  today: Date,
) -> Bool {
  every name, driver in drivers {
    mileage.get(name) is some(miles)
      and miles == driver.recent_other_miles(today) + miles_on_rides(rides, name, today)
  }
}

// Returns none if the ride has no figure, or was too long ago to count.
pub fn counted_miles(ride: Ride, today: Date) -> Miles? {
  miles = try (ride.real_miles else ride.estimate)
  if time.days_between(ride.pickup_date(), today) < recent_days { miles } else { none }
}

// It takes a pass over all the rides, so it's done for every driver at once.
pub fn recent_mileage(drivers: Map<Name, Driver>, rides: [Ride], today: Date) -> Map<Name, Int> {
  claim is_recent_mileage(result, drivers, rides, today)

  var mileage = Map<Name, Int>()
  for name, driver in drivers { mileage[name] = driver.recent_other_miles(today) }
  for ride in rides { count_ride(edit mileage, ride, today) }
  mileage
}

pub fn count_ride(edit mileage: Map<Name, Int>, ride: Ride, today: Date) {
  claim every name, miles in old mileage {
    mileage.get(name) is some(total)
      and total == miles + if ride.holder() == name { miles_that_count(ride, today) } else { 0 }
  }

  if counted_miles(ride, today) is some(miles) and ride.holder() is some(name) {
    mileage[name] += miles
  }
}

// No miles are counted twice: between them, two drivers never have more than the rides come to.
pub proof fn no_ride_counts_twice(rides: [Ride], first: Name, second: Name, today: Date) {
  require first != second

  claim miles_on_rides(rides, first, today) + miles_on_rides(rides, second, today)
    <= rides.sum(ride => Int(ride.real_miles else ride.estimate else 0))
}
