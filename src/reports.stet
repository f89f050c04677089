// The lists that coordinators read.
import unicode
import ./drivers { Name, is_recent }
import ./scheme { Scheme }
import ./uk_time { date_of, span_text }

pub fn driver_list(scheme: Scheme, now: Moment) -> Text {
  if scheme.drivers.is_empty() { return "There are no drivers yet.\n" }
  var rows: List<List<Text>> = [["Driver", "Phone", "Room", "Recent miles"]]
  for name in scheme.drivers.keys().sorted() {
    driver = scheme.drivers[name]
    rows.push([name, driver.phone, "{driver.vehicle}", "{driver.recent_miles(date_of(now))}"])
  }

  unicode.format_table(rows, [])
}

pub fn driver_page(scheme: Scheme, name: Name, now: Moment) -> Text {
  driver = scheme.driver(name)
  var page = "{name}, {driver.phone}, {driver.vehicle}\n"
  for date in driver.miles_by_day.keys().sorted() {
    if is_recent(date, date_of(now)) {
      page += "Drove {driver.miles_by_day[date]} miles on {date}\n"
    }
  }

  for span in driver.free.spans {
    if now < span.end { page += "Free {span_text(span)}\n" }
  }

  page
}
