// The lists that coordinators read.
import time { Date }
import unicode
import ./calls { Call, calls_needed, worth_ringing }
import ./drivers { Driver, Name, is_recent, miles_text }
import ./letters
import ./mileage { counted_miles, is_recent_mileage }
import ./post { Message }
import ./rides { Ride }
import ./scheme { Scheme }
import ./spans { Span }
import ./statement { PenceAMile, Period, not_over_yet, payments }
import ./uk_time { clock_range_text, date_of, date_text, moment_text, span_text, whole_day }

pub fn driver_list(scheme: Scheme, now: Moment) -> Text {
  if scheme.drivers.is_empty() { return "There are no drivers yet.\n" }
  mileage = scheme.mileage(date_of(now))
  var rows: List<List<Text>> = [["Driver", "Phone", "Room", "Recent miles"]]
  for name in scheme.drivers.keys().sorted() {
    driver = scheme.drivers[name]
    rows.push([name, driver.phone, "{driver.vehicle}", "{mileage[name]}"])
  }

  unicode.format_table(rows, [])
}

pub fn driver_page(scheme: Scheme, name: Name, now: Moment) -> Text {
  driver = scheme.driver(name)
  var page = "{name}, {driver.phone}, {driver.vehicle}\n"
  for date in driver.miles_by_day.keys().sorted() {
    if is_recent(date, date_of(now)) {
      page += "Drove {miles_text(driver.miles_by_day[date])} on {date}\n"
    }
  }

  for index in scheme.in_time_order(ride => ride.holder() == name) {
    ride = scheme.rides[index]
    miles = counted_miles(ride, date_of(now)) else continue
    about = if ride.real_miles is none { "about " } else { "" }
    page += "Ride {index + 1} on {ride.pickup_date()}: {about}{miles_text(miles)}\n"
  }

  for span in driver.free.spans {
    if now < span.end { page += "Free {span_text(span)}\n" }
  }

  for span in driver.busy.spans {
    if now < span.end { page += "Busy {span_text(span)}\n" }
  }

  page
}

pub fn still_busy(driver: Driver, freed: [Span]) -> Text {
  driver.busy.overlapping(freed).map(span => "Still busy {span_text(span)}\n").join("")
}

fn status_text(scheme: Scheme, ride: Ride) -> Text {
  if ride.driver() is some(name) { return contact(scheme, name) }
  match ride.status {
    :offered(name, deadline) => "offered to {name} until {moment_text(deadline)}"
    :cancelled => "cancelled"
    else => "NO DRIVER"
  }
}

// A ride that runs past midnight is on both days' sheets.
pub fn day_sheet(scheme: Scheme, date: Date) -> Text {
  day = whole_day(date)
  indexes = scheme.in_time_order(ride => ride.request.hours.overlaps(day))
  if indexes.is_empty() { return "There are no rides on {date_text(date)}.\n" }

  var rows: List<List<Text>> = [["Ride", "Time", "Passenger", "Journey", "Needs", "Driver"]]
  for index in indexes {
    ride = scheme.rides[index]
    request = ride.request
    rows.push([
      "{index + 1}",
      if request.hours.start < day.start {
        span_text(request.hours)
      } else {
        clock_range_text(request.hours)
      },
      "{request.passenger} ({request.phone})",
      "{request.from} to {request.to}",
      "{request.needs}",
      status_text(scheme, ride),
    ])
  }

  "Day sheet for {date_text(date)}\n{unicode.format_table(rows, [])}"
}

pub fn ride_line(scheme: Scheme, index: Size) -> Text {
  ride = scheme.rides[index]
  verb = if ride.driver() is not none { "booked with " } else { "" }
  "Ride {index + 1}, {span_text(ride.request.hours)}: {verb}{status_text(scheme, ride)}\n"
}

fn contact(scheme: Scheme, name: Name) -> Text { "{name} ({scheme.drivers[name].phone})" }

pub fn call_list(scheme: Scheme, now: Moment) -> Text {
  mileage = scheme.mileage(date_of(now))
  var entries = calls_needed(scheme, now).map(call => call_entry(scheme, call, now, mileage))
  for message in scheme.post.unsent {
    if message.news is :offer(_) { continue }  // Its ride has an entry already.
    entries.push(tell_entry(scheme, message))
  }

  if entries.is_empty() { "No rides need a phone call.\n" } else { entries.join("\n") }
}

fn tell_entry(scheme: Scheme, message: Message) -> Text {
  // A driver who is rung hears the ride's hours, and whether it has moved.
  spec told = scheme.rides[message.ride]
  claim if told.moved_from is some(earlier) {
    result.ends_with(
      "  When: {span_text(told.request.hours)}\n  Moved from: {span_text(earlier)}\n"
    )
  } else {
    result.ends_with("  When: {span_text(told.request.hours)}\n")
  }

  """
    Tell {contact(scheme, message.driver)}, whose outbox can't be written:
      {letters.opening(scheme, message)}
    {letters.hours_lines(scheme.rides[message.ride], indent: "  ")}

    """
}

fn call_entry(scheme: Scheme, call: Call, now: Moment, mileage: Map<Name, Int>) -> Text {
  proved require is_recent_mileage(mileage, scheme.drivers, scheme.rides, date_of(now))

  ride = scheme.rides[call.ride]
  request = ride.request
  advice = match call.reason {
    :missed => "MISSED: it has no driver, and the pickup time has passed. Ring the passenger, then cancel or assign it."
    :nobody_to_ask => "No driver is left to offer it to."
    :urgent(name) => "The pickup is soon, and {name} hasn't answered yet."
    :offer_unsent(name) => "The offer couldn't be written to {name}'s outbox."
  }

  var entry = """
    Ride {call.ride + 1}, {span_text(request.hours)}: {request.passenger} ({request.phone})
      {request.from} to {request.to}, {request.needs}
      {advice}

    """
  if request.hours.end <= now { return entry }

  names = worth_ringing(scheme, call.ride, mileage)
  if names.is_empty() {
    entry += "  There's no driver worth ringing. Tell the passenger.\n"
  }

  committed = scheme.committed_during(request.hours)
  for name in names {
    entry += "  Try {contact(scheme, name)}: {standing(scheme, ride, name, committed)}\n"
  }

  entry
}

// Says why a driver who is worth ringing hasn't got the ride already.
fn standing(scheme: Scheme, ride: Ride, name: Name, committed: Set<Name>) -> Str {
  if ride.asked() == name { return "has the offer" }
  if ride.passes.has(name) { return "didn't answer" }
  if not scheme.drivers[name].is_free_for(ride.request.hours) { return "not listed as free" }
  if committed.has(name) { "has another offer at that time" } else { "not asked" }
}

pub fn mileage_statement(scheme: Scheme, period: Period, rate: PenceAMile, now: Moment) -> Text {
  owed = payments(scheme, period, rate, now)
  var page = "Mileage from {period.first} to {period.last}, at {rate}p a mile\n"
  for payment in owed {
    page += "{payment.driver}: {miles_text(payment.miles)}, £{payment.pay}\n"
    for index in payment.rides {
      ride = scheme.rides[index]
      figure = ride.real_miles.map(miles => miles_text(miles)) else "MILES NEEDED"
      page += "  Ride {index + 1} on {journey_text(ride)}: {figure}\n"
    }
  }

  total_miles = owed.sum(payment => payment.miles)
  page += "Total: {miles_text(total_miles)}, £{owed.sum(payment => payment.pay)}\n"
  for index in not_over_yet(scheme, period, now) {
    page += "NOT OVER YET: ride {index + 1} on {journey_text(scheme.rides[index])}\n"
  }

  page
}

fn journey_text(ride: Ride) -> Text {
  "{ride.pickup_date()}, {ride.request.from} to {ride.request.to}"
}
