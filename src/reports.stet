// The lists that coordinators read.
import unicode
import ./drivers { Name }
import ./scheme { Scheme }
import ./uk_time { span_text }

pub fn driver_list(scheme: Scheme) -> Text {
  if scheme.drivers.is_empty() { return "There are no drivers yet.\n" }
  var rows: List<List<Text>> = [["Driver", "Phone", "Room"]]
  for name in scheme.drivers.keys().sorted() {
    driver = scheme.drivers[name]
    rows.push([name, driver.phone, "{driver.vehicle}"])
  }

  unicode.format_table(rows, [])
}

pub fn driver_page(scheme: Scheme, name: Name, now: Moment) -> Text {
  driver = scheme.driver(name)
  var page = "{name}, {driver.phone}, {driver.vehicle}\n"
  for span in driver.free.spans {
    if now < span.end { page += "Free {span_text(span)}\n" }
  }

  page
}
