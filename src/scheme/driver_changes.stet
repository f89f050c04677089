// Entering a driver, and changing their phone, vehicle, other miles and hours.
part of scheme

pub fn Scheme.add_driver(edit self, name: Name, phone: Line, vehicle: Room) {
  claim succeeds == not (old @drivers).has(name)
  claim if succeeds {
    @drivers.get(name) is some(driver)
      and driver.vehicle == vehicle
      and driver.free.spans.is_empty()
      and driver.busy.spans.is_empty()
      and driver.miles_by_day.is_empty()
  }

  if @drivers.has(name) { fail Refusal.name_taken(name) }
  @drivers[name] = Driver { phone, vehicle }
}

// Room that went while a wrong clock had the ride over doesn't stand in the way of other changes.
pub fn Scheme.change_driver(edit self, name: Name, phone: Line, vehicle: Room, now: Moment) {
  proved require @is_caught_up(now)
  claim succeeds
    == ((old @drivers).get(name) is some(was) and every ride in old @rides {
      if ride.driver() == name and now < ride.request.hours.end {
        min(ride.request.needs.seats, was.vehicle.seats) <= vehicle.seats
          and min(ride.request.needs.wheelchairs, was.vehicle.wheelchairs) <= vehicle.wheelchairs
      }
    })

  claim if succeeds {
    @drivers[name].phone == phone and @drivers[name].vehicle == vehicle
  } else {
    identical(self, old self)
  }

  claim keeps_other_entries(old @drivers, @drivers, name)
  claim every at, was in old @rides {
    keeps_offer(old @rides, @rides, at)
      or (was.asked() == name and not @drivers[name].has_room_for(was.request.needs))
  }

  had = @driver(name).vehicle
  driver = Driver { ..@driver(name), phone, vehicle }
  @refuse_if_booked(name, now, ride => not driver.has_room_for(ride.request.needs.met_by(had)))
  @replace_driver(name, driver)
}

// Replaces any figure for that day, so a mistake can be corrected, and a repeat does no harm.
pub fn Scheme.set_miles(edit self, name: Name, date: Date, miles: Miles, today: Date) {
  claim succeeds == (@drivers.has(name) and date.day_number() <= today.day_number())
  claim if succeeds {
    every day: Date {
      @drivers[name].miles_by_day.get(day)
        == if day == date { miles } else { (old @drivers)[name].miles_by_day.get(day) }
    }
  }

  claim keeps_other_entries(old @drivers, @drivers, name)

  var driver = copy @driver(name)
  if date.is_after(today) { fail Refusal.miles_in_future }
  driver.miles_by_day[date] = miles
  @replace_driver(name, driver)
}

// Hours that are wholly past can't affect an offer, so their date is likely to be a slip.
fn refuse_if_ended(spans: [Span], now: Moment) {
  if spans.all(span => span.end <= now) { fail Refusal.in_the_past }
}

pub fn Scheme.mark_free(
  edit self,
  name: Name,
  spans: [Span],
  now: Moment,
  clear_busy: Bool = false,
) {
  claim succeeds == (@drivers.has(name) and any span in spans { now < span.end })
  claim if succeeds {
    every moment: Moment {
      was = (old @drivers)[name]
      driver = @drivers[name]
      if spans.any(span => span.has(moment)) {
        driver.busy.has(moment) == (was.busy.has(moment) and not clear_busy)
          and driver.free.has(moment) == (was.free.has(moment) or not driver.busy.has(moment))
      } else {
        driver.busy.has(moment) == was.busy.has(moment)
          and driver.free.has(moment) == was.free.has(moment)
      }
    }
  } else {
    identical(self, old self)
  }

  claim keeps_other_entries(old @drivers, @drivers, name)

  var driver = copy @driver(name)
  refuse_if_ended(spans, now)
  if clear_busy { driver.busy.remove_all(spans) }
  var freed = Hours.none_yet()
  freed.add_all(spans)
  freed.remove_all(driver.busy.spans)
  driver.free.add_all(freed.spans)
  @replace_driver(name, driver)
}

pub fn Scheme.mark_busy(edit self, name: Name, spans: [Span], now: Moment) {
  claim succeeds
    == (@drivers.has(name)
      and (any span in spans { now < span.end })
      and not any ride in old @rides {
        ride.driver() == name
          and now < ride.request.hours.end
          and spans.any(span => ride.request.hours.overlaps(span))
      })

  claim if succeeds {
    every moment: Moment {
      @drivers[name].free.has(moment)
        == ((old @drivers)[name].free.has(moment) and not spans.any(span => span.has(moment)))
    }
  }

  claim if succeeds {
    every moment: Moment {
      @drivers[name].busy.has(moment)
        == ((old @drivers)[name].busy.has(moment) or spans.any(span => span.has(moment)))
    }
  } else {
    identical(self, old self)
  }

  claim keeps_other_entries(old @drivers, @drivers, name)
  claim every at, was in old @rides {
    keeps_offer(old @rides, @rides, at)
      or (was.asked() == name and not @drivers[name].free.covers(was.request.hours))
  }

  var driver = copy @driver(name)
  refuse_if_ended(spans, now)
  for span in spans {
    @refuse_if_booked(name, now, ride => ride.request.hours.overlaps(span))
  }

  driver.free.remove_all(spans)
  driver.busy.add_all(spans)
  @replace_driver(name, driver)
}

// A passenger is counting on a booking, so no other change undoes one as a side effect.
fn Scheme.refuse_if_booked(self, name: Name, now: Moment, is_affected: fn(Ride) -> Bool) {
  if @rides.find_where(ride => ride.is_coming_for(name, now) and is_affected(ride)) is some(index) {
    fail Refusal.is_booked(name, index)
  }
}

// Withdraws any offer that no longer suits the driver.
fn Scheme.replace_driver(edit self, name: Name, driver: Driver) {
  proved require every ride in @rides {
    if ride.status == :booked(name) { driver.has_room_for(ride.request.needs) }
  }

  claim @drivers.has(name) and identical(@drivers[name], driver)
  claim keeps_other_entries(old @drivers, @drivers, name)
  claim every at, was in old @rides {
    keeps_offer(old @rides, @rides, at)
      or (was.asked() == name and not driver.can_drive(was.request.hours, was.request.needs))
  }

  for index in 0..@rides.size {
    request = @rides[index].request
    still_suits = driver.can_drive(request.hours, request.needs)
    if @rides[index].asked() == name and not still_suits { @withdraw(index) }
  }

  @drivers[name] = driver
}
