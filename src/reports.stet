// The lists that coordinators read.
import time { Date }
import unicode
import ./drivers { Name, is_recent }
import ./rides { Ride }
import ./scheme { Scheme }
import ./uk_time { clock_range_text, date_of, date_text, moment_text, span_text, whole_day }

pub fn driver_list(scheme: Scheme, now: Moment) -> Text {
  if scheme.drivers.is_empty() { return "There are no drivers yet.\n" }
  var rows: List<List<Text>> = [["Driver", "Phone", "Room", "Recent miles"]]
  for name in scheme.drivers.keys().sorted() {
    driver = scheme.drivers[name]
    rows.push([name, driver.phone, "{driver.vehicle}", "{driver.recent_miles(date_of(now))}"])
  }

  unicode.format_table(rows, [])
}

pub fn driver_page(scheme: Scheme, name: Name, now: Moment) -> Text {
  driver = scheme.driver(name)
  var page = "{name}, {driver.phone}, {driver.vehicle}\n"
  for date in driver.miles_by_day.keys().sorted() {
    if is_recent(date, date_of(now)) {
      page += "Drove {driver.miles_by_day[date]} miles on {date}\n"
    }
  }

  for span in driver.free.spans {
    if now < span.end { page += "Free {span_text(span)}\n" }
  }

  page
}

fn status_text(scheme: Scheme, ride: Ride) -> Text {
  match ride.status {
    :waiting => "NO DRIVER"
    :offered(name, deadline) => "offered to {name} until {moment_text(deadline)}"
    :booked(name) | :over(name) => "{name} ({scheme.drivers[name].phone})"
    :cancelled => "cancelled"
  }
}

// A ride that runs past midnight is on both days' sheets.
pub fn day_sheet(scheme: Scheme, date: Date) -> Text {
  day = whole_day(date)
  indexes = scheme.in_time_order(ride => ride.request.hours.overlaps(day))
  if indexes.is_empty() { return "There are no rides on {date_text(date)}.\n" }

  var rows: List<List<Text>> = [["Ride", "Time", "Passenger", "Journey", "Needs", "Driver"]]
  for index in indexes {
    ride = scheme.rides[index]
    request = ride.request
    rows.push([
      "{index + 1}",
      if request.hours.start < day.start {
        span_text(request.hours)
      } else {
        clock_range_text(request.hours)
      },
      "{request.passenger} ({request.phone})",
      "{request.from} to {request.to}",
      "{request.needs}",
      status_text(scheme, ride),
    ])
  }

  "Day sheet for {date_text(date)}\n{unicode.format_table(rows, [])}"
}

pub fn ride_line(scheme: Scheme, index: Size) -> Text {
  ride = scheme.rides[index]
  verb = if ride.status is :booked(_) | :over(_) { "booked with " } else { "" }
  "Ride {index + 1}, {span_text(ride.request.hours)}: {verb}{status_text(scheme, ride)}\n"
}
