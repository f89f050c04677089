// What's left once a command has run with the clock ahead.
import server/scenarios
import ../main {
  enter_drivers, expect_refusal, output_of, request, run_with_wrong_clock, with_open_offer,
  with_saved_scheme, with_scheme,
}

// A scheme as it was saved by a command that ran with the clock past 2040.
const wrong_clock_bytes: [u8] = embed "../samples/wrong-clock.json"

test "a booking is still to come once a wrong clock has been put right" with scenarios {
  with_open_offer(() => {
    _ = output_of("accept 1 ann")
    run_with_wrong_clock("expire")
    expect_refusal(
      each("change-driver ann --seats 0", "busy ann 2027-01-08 14:30-16:00", "assign 1 bob"),
      "ann is booked for ride 1, and has to decline it first",
    )
    expect output_of("assign 1 ann").contains("booked with ann")
    expect output_of("decline 1 ann").contains("offered to bob")
  })
}

test "a driver whose room went under a wrong clock can decline, but can't give up more"
    with scenarios {
  with_scheme(() => {
    enter_drivers()
    for name in ["ann", "bob"] { _ = output_of("change-driver {name} --wheelchairs 2") }
    _ = output_of(request("Kitto", "2027-01-08 14:00-15:00", "--seats 1 --wheelchairs 2"))
    _ = output_of("accept 1 ann")
    run_with_wrong_clock("change-driver ann --wheelchairs 0")

    expect output_of("calls") == "No rides need a phone call.\n"
    _ = output_of("miles ann 2027-01-06 12")
    _ = output_of("free ann 2027-01-09 09:00-17:00")
    _ = output_of("busy ann 2027-01-08 09:00-14:00")
    _ = output_of("change-driver ann --phone 09 --seats 1")
    _ = output_of("change-driver ann --wheelchairs 1")
    for less in ["--seats 0", "--wheelchairs 0"] {
      expect_refusal(
        "change-driver ann {less}",
        "ann is booked for ride 1, and has to decline it first",
      )
    }

    expect output_of("decline 1 ann").contains("offered to bob")
  })
}

test "an offer that ran out under a wrong clock stays run out" with scenarios {
  with_open_offer(() => {
    run_with_wrong_clock("expire")
    expect_refusal("accept 1 ann", "too late: the offer of ride 1 to ann has run out")
    expect output_of("sheet 2027-01-08").contains("offered to bob")
  })
}

test "of two archived rides, only the past one is over" with scenarios {
  with_saved_scheme(wrong_clock_bytes, () => {
    expect_refusal(
      "change-driver ann --wheelchairs 0",
      "ann is booked for ride 1, and has to decline it first",
    )
    expect output_of("decline 1 ann")
      == "Ride 1, Tue 2040-02-14 10:00-11:00: offered to bob until Tue 2040-02-14 10:00\n"
    expect_refusal("cancel 2", "ride 2 is over: if it wasn't driven, cancel it with --not-driven")
    expect output_of("cancel 2 --not-driven") == "Ride 2, Tue 2026-02-10 10:00-11:00: cancelled\n"
  })
}
