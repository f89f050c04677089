// Lemmas for the proof that a statement pays each ride once.
part of statement

// The payment has all of its driver's rides in the period and no others, once each, and their pay.
spec fn is_right_payment(
  payment: Payment,
  rides: [Ride],
  period: Period,
  rate: Int,
  now: Moment,
) -> Bool {
  payment.miles == miles_driven_by(rides, payment.driver, period, now)
    and payment.pay.units == rate * payment.miles
    and has_no_repeats(payment.rides)
    and (every index in payment.rides {
      rides.get(index) is some(ride) and was_driven_by(ride, payment.driver, period, now)
    })
    and every index: Size {
      if rides.get(index) is some(ride) and was_driven_by(ride, payment.driver, period, now) {
        payment.rides.has(index)
      }
    }
}

// Each of those drivers who drove in the period has one payment, and nobody else has any.
spec fn pays_just(
  owed: [Payment],
  names: [Name],
  rides: [Ride],
  period: Period,
  rate: Int,
  now: Moment,
) -> Bool {
  (every name: Name {
    pence_paid_to(owed, name)
      == if names.has(name) { rate * miles_driven_by(rides, name, period, now) } else { 0 }
  })
    and (every payment in owed {
      names.has(payment.driver)
        and not payment.rides.is_empty()
        and is_right_payment(payment, rides, period, rate, now)
    })
    and (every index: Size {
      if rides.get(index) is some(ride)
          and ride.driver() is some(name)
          and was_driven_by(ride, name, period, now)
          and names.has(name) {
        any payment in owed { payment.driver == name and payment.rides.has(index) }
      }
    })
    and every later in 0..owed.size {
      every earlier in 0..later { owed[earlier].driver != owed[later].driver }
    }
}

// One step of `payments`, in which the next driver is paid, or is left out if they have no rides.
proof fn one_more_payment(
  owed: [Payment],
  payment: Payment,
  names: [Name],
  done: Size,
  rides: [Ride],
  period: Period,
  rate: Int,
  now: Moment,
) {
  require done < names.size and payment.driver == names[done] and not names[..done].has(names[done])
  require pays_just(owed, names[..done], rides, period, rate, now)
  require is_right_payment(payment, rides, period, rate, now)

  claim if payment.rides.is_empty() {
    pays_just(owed, names[..done + 1], rides, period, rate, now)
  } else {
    pays_just(owed + [payment], names[..done + 1], rides, period, rate, now)
  }

  prove if payment.rides.is_empty() { payment.miles == 0 } by {
    // A driver who is left out drove none of the period's rides, so they lose nothing.
    prove every ride in rides { not was_driven_by(ride, payment.driver, period, now) }
  }
}

proof fn strangers_drove_nothing(scheme: Scheme, names: [Name], period: Period, now: Moment) {
  require every name, _ in scheme.drivers { names.has(name) }

  claim every name: Name {
    names.has(name) or miles_driven_by(scheme.rides, name, period, now) == 0
  }
}

// What `payment_to` picks out of the payable rides is the right payment.
proof fn own_rides_are_right(
  payment: Payment,
  rides: [Ride],
  payable: [Size],
  period: Period,
  rate: Int,
  now: Moment,
) {
  require is_permutation(
    payable,
    range_list(0, rides.size).filter(index => is_payable(rides[index], period, now)),
  )
  require has_no_repeats(payable)
  require every index in payable { index < rides.size and is_payable(rides[index], period, now) }
  require every index, ride in rides {
    if is_payable(ride, period, now) { payable.has(index) }
  }

  require payment.rides == payable.filter(index => rides[index].driver() == payment.driver)
  require payment.miles == payment.rides.sum(index => Int(rides[index].real_miles else 0))
  require payment.pay.units == rate * payment.miles

  claim is_right_payment(payment, rides, period, rate, now)

  listed_miles(rides, payable, payment.driver, period, now)
  prove payment.miles == miles_driven_by(rides, payment.driver, period, now)
  prove has_no_repeats(payment.rides)
}

// Adding up a driver's rides in the statement's order is the same as doing it by number.
proof fn listed_miles(rides: [Ride], payable: [Size], name: Name, period: Period, now: Moment) {
  require is_permutation(
    payable,
    range_list(0, rides.size).filter(index => is_payable(rides[index], period, now)),
  )
  claim payable
      .filter(index => rides[index].driver() == name)
      .sum(index => Int(rides[index].real_miles else 0))
    == miles_driven_by(rides, name, period, now)

  all = range_list(0, rides.size)
  listed = all.filter(index => is_payable(rides[index], period, now))
  prove payable
      .filter(index => rides[index].driver() == name)
      .sum(index => Int(rides[index].real_miles else 0))
    == payable.sum(index => own_miles(rides, index, name))
  prove payable.sum(index => own_miles(rides, index, name))
      == listed.sum(index => own_miles(rides, index, name)) by {
    permutation_sum(payable, listed, index => own_miles(rides, index, name))
  }

  prove listed.sum(index => own_miles(rides, index, name))
    == all.sum(index => if is_payable(rides[index], period, now) {
      own_miles(rides, index, name)
    } else {
      0
    })

  prove all.sum(index => if is_payable(rides[index], period, now) {
    own_miles(rides, index, name)
  } else {
    0
  })
    == all.sum(
      index => if was_driven_by(rides[index], name, period, now)
          and rides[index].real_miles is some(miles) {
        Int(miles)
      } else {
        0
      }
    )
}

spec fn own_miles(rides: [Ride], index: Int, name: Name) -> Int {
  if rides[index].driver() == name { Int(rides[index].real_miles else 0) } else { 0 }
}
