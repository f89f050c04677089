// Entering rides, recognizing one that's entered twice, and the day sheet.
import server/scenarios
import ../main { enter_drivers, expect_refusal, output_of, request, with_scheme }

// Ann is booked for their ride 1, from 10:00 to 11:00. Its phone and its destination aren't those
// that `request` gives, since neither makes it another journey.
fn with_booking_for(passenger: Str, scene: fn()) {
  with_scheme(() => {
    enter_drivers()
    _ = output_of(
      "request 2027-01-08 10:00-11:00 --passenger {passenger} --phone 05 --from Zennor --to Hayle"
    )
    _ = output_of("accept 1 ann")
    scene()
  })
}

const already_ride_1 = "that journey is already entered, as ride 1"

test "the day sheet has that day's rides, in order of pickup" with scenarios {
  with_scheme(() => {
    expect output_of("sheet") == "There are no rides on Wednesday 2027-01-06.\n"
    _ = output_of(request("Jago", "2027-01-08 14:00-15:00"))
    _ = output_of(request("Kerra", "2027-01-08 09:00-11:00", "--wheelchairs 1"))
    _ = output_of(request("Lowen", "2027-01-09 00:00-01:00"))
    _ = output_of(request("Mabyn", "2027-01-07 23:00-01:00+1", "--seats 2"))
    expect output_of("sheet 2027-01-08") == """
      Day sheet for Friday 2027-01-08
      Ride  Time                          Passenger   Journey          Needs         Driver
      4     Thu 2027-01-07 23:00-01:00+1  Mabyn (07)  Zennor to Truro  2 seats       NO DRIVER
      2     09:00-11:00                   Kerra (07)  Zennor to Truro  1 wheelchair  NO DRIVER
      1     14:00-15:00                   Jago (07)   Zennor to Truro  1 seat        NO DRIVER

      """
    expect output_of("sheet 9999-12-31") == "There are no rides on Friday 9999-12-31.\n"
  })
}

test "a ride can't be entered twice, or in the past" with scenarios {
  with_scheme(() => {
    _ = output_of(request("Jago", "2027-01-08 14:00-15:00"))
    expect_refusal(
      request("JAGO", "2027-01-08 14:15-15:30"),
      "that journey is already entered, as ride 1",
    )
    expect_refusal(request("Jago", "2026-01-08 14:00-15:00"), "that time has already passed")
  })
}

test "a stray space or full stop doesn't get a journey a second driver" with scenarios {
  with_scheme(() => {
    enter_drivers()
    _ = output_of(request("'Mrs Jago'", "2027-01-08 14:00-15:00"))
    expect_refusal(
      request(each("'Mrs  Jago'", "'Mrs. Jago'"), "2027-01-08 14:00-15:00"),
      "that journey is already entered, as ride 1",
    )
  })
}

test "a name with a dotless i is the same in capitals, when entered or moved" with scenarios {
  passenger = each("'MRS YILMAZ'", "'MRS YİLMAZ'", "'Mrs Yilmaz'")
  with_booking_for("'Mrs Yılmaz'", () => {
    expect_refusal(request(passenger, "2027-01-08 10:00-11:00"), already_ride_1)
    _ = output_of(request(passenger, "2027-01-08 11:00-12:00"))
    expect_refusal("move 2 2027-01-08 10:00-11:00", already_ride_1)
  })
}

test "a name that differs by a vowel sign is another passenger's, when entered or moved"
    with scenarios {
  is_moved = each(false, true)
  with_booking_for("कमल", () => {
    if is_moved { _ = output_of(request("कमला", "2027-01-08 14:00-15:00")) }
    command = if is_moved {
      "move 2 2027-01-08 10:00-11:00"
    } else {
      request("कमला", "2027-01-08 10:00-11:00")
    }

    expect output_of(command)
      == "Ride 2, Fri 2027-01-08 10:00-11:00: offered to bob until Wed 2027-01-06 12:00\n"
    expect_refusal(request("कमल", "2027-01-08 10:00-11:00"), already_ride_1)
  })
}
