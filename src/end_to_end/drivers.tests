// Entering drivers, and their details, free hours and busy hours.
import server/scenarios
import ../main {
  expect_bad_usage, expect_no_change, expect_refusal, move_clock_to, output_of, with_open_offer,
  with_scheme,
}

test "drivers are kept, and listed by name" with scenarios {
  with_scheme(() => {
    _ = output_of("add-driver bob --phone 02 --seats 1 --wheelchairs 1")
    _ = output_of("add-driver ann --phone 01 --seats 3")
    expect_refusal("add-driver ann --phone 03 --seats 1", "there is already a driver called ann")
    expect_bad_usage("add-driver ../x --phone 03 --seats 1", "lower-case letters")
    expect_bad_usage("add-driver cat --phone '0\n3' --seats 1", "one line of text")
    expect output_of("drivers") == """
      Driver  Phone  Room                  Recent miles
      ann     01     3 seats               0
      bob     02     1 seat, 1 wheelchair  0

      """
  })
}

test "a driver's mileage and vehicle can be corrected" with scenarios {
  with_scheme(() => {
    _ = output_of("add-driver ann --phone 01 --seats 3")
    _ = output_of("miles ann 2027-01-06 120")
    _ = output_of("miles ann 2026-12-01 500")
    expect output_of("miles ann 2027-01-02 7") == "ann's recent mileage is 127.\n"
    expect output_of("miles ann 2027-01-06 12") == "ann's recent mileage is 19.\n"
    expect_refusal("miles ann 2027-01-07 1", "miles can't be entered for a day that hasn't come")
    _ = output_of("miles ann 2027-01-03 1")
    _ = output_of("change-driver ann --wheelchairs 1")
    expect output_of("driver ann") == """
      ann, 01, 3 seats, 1 wheelchair
      Drove 7 miles on 2027-01-02
      Drove 1 mile on 2027-01-03
      Drove 12 miles on 2027-01-06

      """
  })
}

test "a new phone number leaves the driver's vehicle and offer alone" with scenarios {
  with_open_offer(() => {
    expect output_of("change-driver ann --phone 09") == "ann is on 09, and has room for 3 seats.\n"
    expect output_of("accept 1 ann").contains("booked with ann (09)")
  })
}

test "free hours repeat, join up and can be taken back" with scenarios {
  with_scheme(() => {
    _ = output_of("add-driver ann --phone 01 --seats 3")
    expect output_of("free ann 2027-01-05 09:00-12:00 --days 2 --weeks 2")
      == "ann is free Tue 2027-01-05 09:00-12:00, and on 3 more days.\n"
    _ = output_of("free ann 2027-01-06 12:00-14:00")
    _ = output_of("busy ann 2027-01-12 10:00-11:00")
    expect output_of("driver ann") == """
      ann, 01, 3 seats
      Free Wed 2027-01-06 09:00-14:00
      Free Tue 2027-01-12 09:00-10:00
      Free Tue 2027-01-12 11:00-12:00
      Free Wed 2027-01-13 09:00-12:00
      Busy Tue 2027-01-12 10:00-11:00

      """
    expect_refusal("free bob 2027-01-06 09:00-12:00", "there is no driver called bob")
    expect_bad_usage("free ann 2027-01-06 12:00-09:00", "hours such as 09:00-12:30")
    expect_bad_usage("free ann 2027-03-28 01:30-09:00", "the clocks change on 2027-03-28")
  })
}

test "busy hours stand until they're cleared, and are listed until they end" with scenarios {
  with_scheme(() => {
    _ = output_of("add-driver ann --phone 01 --seats 3")
    expect output_of("busy ann 2040-02-14 10:00-12:00")
      == "ann is busy Tue 2040-02-14 10:00-12:00.\n"
    expect output_of("free ann 2040-02-07 09:00-17:00 --weeks 2") == """
      ann is free Tue 2040-02-07 09:00-17:00, and on 1 more day.
      Still busy Tue 2040-02-14 10:00-12:00

      """
    expect output_of("free ann 2040-02-14 11:00-13:00 --clear-busy")
      == "ann is free Tue 2040-02-14 11:00-13:00.\n"
    expect output_of("driver ann") == """
      ann, 01, 3 seats
      Free Tue 2040-02-07 09:00-17:00
      Free Tue 2040-02-14 09:00-10:00
      Free Tue 2040-02-14 11:00-17:00
      Busy Tue 2040-02-14 10:00-11:00

      """
    expect_bad_usage("busy ann 2040-02-14 10:00-12:00 --clear-busy", "unknown option")

    move_clock_to("2040-02-14T10:59:00Z")
    expect output_of("driver ann").contains("Busy")
    move_clock_to("2040-02-14T11:00:00Z")
    expect not output_of("driver ann").contains("Busy")
  })
}

test "busy or free hours that have all ended are refused, and nothing is recorded" with scenarios {
  command = each(
    "busy ann 2026-01-21 09:00-17:00",
    "free ann 2026-01-21 09:00-17:00 --weeks 4",
    "free ann 2026-01-21 09:00-17:00 --clear-busy",
    // The last repeat of each of these has just ended.
    "busy ann 2026-12-29 07:00-08:00 --days 2 --weeks 2",
    "free ann 2027-01-03 22:00-08:00+1 --days 3",
  )

  with_open_offer(() => {
    expect_no_change(() => expect_refusal(command, "that time has already passed"))
  })
}

test "busy or free hours are taken if their last repeat hasn't ended" with scenarios {
  (command, option, label) =
    each(("busy", "", "Busy"), ("free", "", "Free"), ("free", "--clear-busy", "Free"))
  with_scheme(() => {
    _ = output_of("add-driver ann --phone 01 --seats 3")
    expect output_of("{command} ann 2026-12-29 07:00-08:01 --days 2 --weeks 2 {option}")
      == "ann is {command} Tue 2026-12-29 07:00-08:01, and on 3 more days.\n"
    expect output_of("driver ann") == "ann, 01, 3 seats\n{label} Wed 2027-01-06 07:00-08:01\n"
  })
}
