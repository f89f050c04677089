// A lemma for the proof that a statement pays each ride once.
part of statement

// Adding up a driver's rides in the statement's order is the same as doing it by number.
proof fn listed_miles(rides: [Ride], driven: [Size], name: Name, period: Period, now: Moment) {
  require is_permutation(
    driven,
    range_list(0, rides.size).filter(index => is_payable(rides[index], period, now)),
  )
  claim driven
      .filter(index => rides[index].driver() == name)
      .sum(index => Int(rides[index].real_miles else 0))
    == miles_driven_by(rides, name, period, now)

  all = range_list(0, rides.size)
  listed = all.filter(index => is_payable(rides[index], period, now))
  prove driven
      .filter(index => rides[index].driver() == name)
      .sum(index => Int(rides[index].real_miles else 0))
    == driven.sum(index => own_miles(rides, index, name))
  prove driven.sum(index => own_miles(rides, index, name))
      == listed.sum(index => own_miles(rides, index, name)) by {
    permutation_sum(driven, listed, index => own_miles(rides, index, name))
  }

  prove listed.sum(index => own_miles(rides, index, name))
    == all.sum(index => if is_payable(rides[index], period, now) {
      own_miles(rides, index, name)
    } else {
      0
    })

  prove all.sum(index => if is_payable(rides[index], period, now) {
    own_miles(rides, index, name)
  } else {
    0
  })
    == all.sum(
      index => if was_driven_by(rides[index], name, period, now)
          and rides[index].real_miles is some(miles) {
        Int(miles)
      } else {
        0
      }
    )
}

spec fn own_miles(rides: [Ride], index: Int, name: Name) -> Int {
  if rides[index].driver() == name { Int(rides[index].real_miles else 0) } else { 0 }
}
