// What each driver is owed for a period's rides, and which of those rides aren't over yet.
part proofs/payments

import cli
import time { Date }
import ./drivers { Name }
import ./rides { Ride }
import ./scheme { Scheme }

// It includes both of its dates.
pub data Period { first: Date, last: Date } where first <= last, "LAST is before FIRST"

pub Period is cli.Cli { first as "FIRST", last as "LAST" }

pub type PenceAMile = Int where 0 <= it <= 1000
pub type Pounds = Decimal(2)

// `rides` has the rides' indexes.
pub data Payment { driver: Name, rides: List<Size>, miles: Int, pay: Pounds }

spec fn is_in(ride: Ride, period: Period) -> Bool {
  period.first.day_number() <= ride.pickup_date().day_number() <= period.last.day_number()
}

spec fn was_driven_by(ride: Ride, name: Name, period: Period, now: Moment) -> Bool {
  ride.driver() == name and ride.request.hours.end <= now and is_in(ride, period)
}

spec fn has_no_repeats(indexes: [Size]) -> Bool {
  every later in 0..indexes.size {
    every earlier in 0..later { indexes[earlier] != indexes[later] }
  }
}

spec fn miles_driven_by(rides: [Ride], name: Name, period: Period, now: Moment) -> Int {
  rides.sum(ride => {
    if was_driven_by(ride, name, period, now) and ride.real_miles is some(miles) {
      Int(miles)
    } else {
      0
    }
  })
}

spec fn pence_paid_to(owed: [Payment], name: Name) -> Int {
  owed.sum(payment => if payment.driver == name { payment.pay.units } else { 0 })
}

// A ride belongs to the statement for its pickup date, whether or not it's over.
fn Period.includes(self, ride: Ride) -> Bool { @first <= ride.pickup_date() <= @last }

fn is_payable(ride: Ride, period: Period, now: Moment) -> Bool {
  ride.is_over(now) and period.includes(ride)
}

// Returns the indexes of the period's rides that may yet need paying, by pickup and then number.
pub fn not_over_yet(scheme: Scheme, period: Period, now: Moment) -> List<Size> {
  claim has_no_repeats(result) and every index in result { index < scheme.rides.size }
  claim every index, ride in scheme.rides {
    result.has(index)
      == (is_in(ride, period) and ride.status is not :cancelled and now < ride.request.hours.end)
  }

  scheme.in_time_order(ride => {
    ride.status is not :cancelled and now < ride.request.hours.end and period.includes(ride)
  })
}

// Pays the real miles of the driver's own rides, out of those with the `payable` indexes.
fn payment_to(driver: Name, rides: [Ride], payable: [Size], rate: PenceAMile) -> Payment {
  own = payable.filter(index => rides[index].driver() == driver)
  miles = own.sum(index => Int(rides[index].real_miles else 0))
  Payment { driver, rides: own, miles, pay: Pounds.units(miles * rate) }
}

// Returns a payment for each driver who drove in the period, in name order.
pub fn payments(scheme: Scheme, period: Period, rate: PenceAMile, now: Moment) -> List<Payment> {
  // Each driver is paid for the real miles of their own rides, once, and for nothing else.
  claim every name: Name {
    pence_paid_to(result, name) == rate * miles_driven_by(scheme.rides, name, period, now)
  }

  claim every payment in result {
    payment.miles == miles_driven_by(scheme.rides, payment.driver, period, now)
      and payment.pay.units == rate * payment.miles
  }

  // Those rides are the ones that are listed.
  claim every payment in result {
    not payment.rides.is_empty() and every index in payment.rides {
      scheme.rides.get(index) is some(ride) and was_driven_by(ride, payment.driver, period, now)
    }
  }

  claim every index, ride in scheme.rides {
    if ride.driver() is some(name) and was_driven_by(ride, name, period, now) {
      any payment in result { payment.driver == name and payment.rides.has(index) }
    }
  }

  // No driver or ride is listed twice.
  claim every payment in result { has_no_repeats(payment.rides) }
  claim every later in 0..result.size {
    every earlier in 0..later { result[earlier].driver != result[later].driver }
  }

  payable = scheme.in_time_order(ride => is_payable(ride, period, now))
  prove has_no_repeats(payable)
  names = scheme.drivers.keys().sorted()
  var owed = List<Payment>()
  for done, driver in names {
    invariant pays_just(owed, names[..done], scheme.rides, period, rate, now)

    payment = payment_to(driver, scheme.rides, payable, rate)
    proof own_rides_are_right(payment, scheme.rides, payable, period, rate, now)
    proof one_more_payment(owed, payment, names, done, scheme.rides, period, rate, now)
    if not payment.rides.is_empty() { owed.push(payment) }
  }

  proof strangers_drove_nothing(scheme, names, period, now)
  owed
}

// A ride never falls between two statements: its own has it under its driver, or as not over yet.
pub proof fn each_ride_is_in_one_place(
  scheme: Scheme,
  period: Period,
  rate: PenceAMile,
  now: Moment,
  index: Size,
) {
  require scheme.rides.get(index) is some(ride)
    and ride.driver() is not none
    and is_in(ride, period)

  claim (any payment in payments(scheme, period, rate, now) { payment.rides.has(index) })
    != not_over_yet(scheme, period, now).has(index)
}

// Nobody gains or loses by where one statement ends and the next begins.
pub proof fn splitting_pays_the_same(
  scheme: Scheme,
  early: Period,
  late: Period,
  whole: Period,
  rate: PenceAMile,
  now: Moment,
  name: Name,
) {
  require early.first == whole.first and late.last == whole.last
  require late.first.day_number() == early.last.day_number() + 1

  claim pence_paid_to(payments(scheme, early, rate, now), name)
      + pence_paid_to(payments(scheme, late, rate, now), name)
    == pence_paid_to(payments(scheme, whole, rate, now), name)

  prove miles_driven_by(scheme.rides, name, early, now)
      + miles_driven_by(scheme.rides, name, late, now)
    == miles_driven_by(scheme.rides, name, whole, now)
}
