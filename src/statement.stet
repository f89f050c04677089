// What each driver is owed for the rides that they drove.
import cli
import time { Date }
import ./drivers { Name }
import ./rides { Ride }
import ./scheme { Scheme }

// It includes both of its dates.
pub data Period { first: Date, last: Date } where first <= last, "LAST is before FIRST"

pub Period is cli.Cli { first as "FIRST", last as "LAST" }

pub type PenceAMile = Int where 0 <= it <= 1000
pub type Pounds = Decimal(2)

// `rides` has the rides' indexes.
pub data Payment { driver: Name, rides: List<Size>, miles: Int, pay: Pounds }

fn is_on_statement(ride: Ride, period: Period, now: Moment) -> Bool {
  ride.is_over(now) and period.first <= ride.pickup_date() <= period.last
}

// Returns a payment for each driver who drove in the period, in name order.
pub fn payments(scheme: Scheme, period: Period, rate: PenceAMile, now: Moment) -> List<Payment> {
  driven = scheme.in_time_order(ride => is_on_statement(ride, period, now))
  var owed = List<Payment>()
  for driver in scheme.drivers.keys().sorted() {
    rides = driven.filter(index => scheme.rides[index].driver() == driver)
    if rides.is_empty() { continue }
    miles = rides.sum(index => Int(scheme.rides[index].real_miles else 0))
    owed.push(Payment { driver, rides, miles, pay: Pounds.units(miles * rate) })
  }

  owed
}
