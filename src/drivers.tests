fn january(day: Int) -> Date { Date.of(2027, 1, day) else panic("it's a day in January") }

test "other recent miles are those of today and the 27 days before it" {
  miles_by_day = Map<Date, Miles>.of_pairs([
    (january(30), 1),
    (january(1), 20),
    (january(29), 300),
    (january(2), 4000),
  ])
  driver = Driver { phone: "01", vehicle: Room { seats: 1, wheelchairs: 0 }, miles_by_day }
  expect driver.recent_other_miles(january(29)) == 4300
}
