// The lists that coordinators read.
import unicode
import ./scheme { Scheme }

pub fn driver_list(scheme: Scheme) -> Text {
  if scheme.drivers.is_empty() { return "There are no drivers yet.\n" }
  var rows: List<List<Text>> = [["Driver", "Phone", "Room"]]
  for name in scheme.drivers.keys().sorted() {
    driver = scheme.drivers[name]
    rows.push([name, driver.phone, "{driver.vehicle}"])
  }

  unicode.format_table(rows, [])
}
