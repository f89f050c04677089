// Estimates, real miles, and the recent mileage that decides who is asked.
import time
import server/scenarios { check_all_or_nothing, check_concurrent, move_clock, start_command }
import ../main {
  enter_drivers, expect_bad_usage, expect_refusal, january_statement, letter_to, listed_mileage,
  move_clock_to, outbox, output_of, request, with_open_offer, with_scheme,
}

// Ann has driven ride 1.
fn with_driven_ride(scene: fn()) {
  with_open_offer(() => {
    _ = output_of("accept 1 ann")
    move_clock_to("2027-01-08T15:00:00Z")
    scene()
  })
}

const morning_ride = request("Jago", "2027-01-08 10:00-11:00", "--miles 40")
const afternoon_ride = request("Kerra", "2027-01-08 14:00-15:00", "--miles 40")

test "offers and bookings give the latest estimate, and other letters don't" with scenarios {
  with_scheme(() => {
    enter_drivers()
    _ = output_of(request("Jago", "2027-01-08 14:00-15:00", "--miles 40"))
    expect output_of("estimate 1 1500") == "Ride 1: about 1500 miles.\n"
    expect outbox("ann") == ["00000001-ride-1-offer.txt"] and outbox("bob").is_empty()
    _ = output_of("accept 1 ann")
    _ = output_of("cancel 1")
    expect letter_to("ann", "00000001-ride-1-offer").ends_with("Needs: 1 seat\nMiles: about 40\n")
    expect letter_to("ann", "00000002-ride-1-booked").ends_with("1 seat\nMiles: about 1500\n")
    expect letter_to("ann", "00000003-ride-1-cancelled").ends_with("Needs: 1 seat\n")
  })
}

test "an estimate is 0 to 65535 miles, for a ride that isn't cancelled" with scenarios {
  with_open_offer(() => {
    expect output_of("estimate 1 0") == "Ride 1: about 0 miles.\n"
    expect output_of("estimate 1 1") == "Ride 1: about 1 mile.\n"
    expect output_of("estimate 1 65535") == "Ride 1: about 65535 miles.\n"
    for miles in ["-1", "65536", "1.5"] {
      expect_bad_usage("estimate 1 {miles}", "MILES")
      expect_bad_usage(request("Kerra", "2027-01-08 10:00-11:00", "--miles {miles}"), "--miles")
    }

    expect_refusal("estimate 2 5", "there is no ride 2")
    _ = output_of("cancel 1")
    expect_refusal("estimate 1 5", "ride 1 is cancelled")
  })
}

test "real miles are only taken for a ride that has a driver and is over" with scenarios {
  with_open_offer(() => {
    expect_refusal("drove 1 22", "ride 1 hasn't been driven")
    _ = output_of("accept 1 ann")
    _ = output_of(request("Kerra", "2027-01-07 10:00-11:00"))
    move_clock_to("2027-01-08T14:59:00Z")
    expect_refusal("drove 1 22", "ride 1 hasn't been driven")
    expect_refusal("drove 2 22", "ride 2 hasn't been driven")  // It was missed.
    expect_refusal("drove 3 22", "there is no ride 3")

    move_clock_to("2027-01-08T15:00:00Z")
    expect output_of("drove 1 22") == "Ride 1: ann drove 22 miles.\n"
    expect output_of("drove 1 1") == "Ride 1: ann drove 1 mile.\n"
    expect_bad_usage("drove 1 65536", "MILES")
    expect outbox("ann").last() == "00000002-ride-1-booked.txt"

    _ = output_of("cancel 1 --not-driven")
    expect_refusal("drove 1 22", "ride 1 hasn't been driven")
  })
}

test "miles stop counting against a driver at the UK's midnight, 28 days on" with scenarios {
  (driven, now, first, second) = each(
    ("2027-01-06", "2027-02-02T23:59:00Z", "bob", "ann"),
    ("2027-01-06", "2027-02-03T00:00:00Z", "ann", "bob"),
    // The clocks go forward in between, so midnight is at 23:00 UTC.
    ("2027-03-10", "2027-04-06T22:59:00Z", "bob", "ann"),
    ("2027-03-10", "2027-04-06T23:00:00Z", "ann", "bob"),
  )

  with_scheme(() => {
    enter_drivers()
    move_clock_to("{driven}T12:00:00Z")
    _ = output_of("miles ann {driven} 100")
    move_clock(24h)
    _ = output_of("miles bob {time.date(Clock.now())} 10")
    for name in ["ann", "bob"] { _ = output_of("free {name} 2027-05-01 09:00-17:00") }

    move_clock_to(now)
    expect output_of(request("Jago", "2027-05-01 14:00-15:00")).contains("offered to {first}")
    _ = output_of(request("Kerra", "2027-05-02 14:00-15:00"))
    to_ring = output_of("calls").lines().filter(line => line.contains("Try"))
    expect to_ring.map(line => line.words().get(1)) == [first, second]
  })
}

test "a ride's miles count for whoever holds it, and stop as soon as they lose it" with scenarios {
  (command, mileage) = each(
    ("accept 1 ann", "40 0"),
    ("estimate 1 15", "15 0"),
    ("decline 1 ann", "0 40"),
    ("assign 1 bob", "0 40"),
    ("busy ann 2027-01-08 14:00-15:00", "0 40"),
    ("change-driver ann --seats 0", "0 40"),
    ("cancel 1", "0 0"),
  )

  with_open_offer(() => {
    _ = output_of("estimate 1 40")
    expect listed_mileage() == "40 0"
    _ = output_of(command)
    expect listed_mileage() == mileage
  })
}

test "an offer that runs out stops counting before the next driver is chosen" with scenarios {
  with_open_offer(() => {
    _ = output_of("estimate 1 40")
    _ = output_of("add-driver cat --phone 03 --seats 3")
    _ = output_of("free cat 2027-01-08 09:00-12:00")
    _ = output_of("miles cat 2027-01-06 10")
    expect output_of(request("Kerra", "2027-01-08 10:00-11:00")).contains("offered to bob")
    move_clock(4h)
    expect output_of("sheet 2027-01-08").lines()[2].contains("offered to ann")
    expect listed_mileage() == "0 40 10"
  })
}

test "a ride counts until the UK's midnight, 28 days on from its pickup date" with scenarios {
  with_scheme(() => {
    enter_drivers()

    // In summer, this pickup is on the day before in UTC.
    _ = output_of(request("Jago", "2027-07-01 00:30-01:00+1", "--miles 40"))
    _ = output_of("assign 1 ann")
    expect output_of("miles ann 2027-01-06 5") == "ann's recent mileage is 45.\n"
    move_clock_to("2027-07-28T22:59:00Z")
    expect listed_mileage() == "40 0"
    _ = output_of("drove 1 0")
    expect listed_mileage() == "0 0"
    _ = output_of("drove 1 22")
    expect listed_mileage() == "22 0"
    move_clock_to("2027-07-28T23:00:00Z")
    expect listed_mileage() == "0 0"
  })
}

test "a driver's page lists the rides that count, after their other miles" with scenarios {
  with_scheme(() => {
    enter_drivers()
    _ = output_of("free ann 2040-02-14 09:00-17:00")
    _ = output_of(request("Jago", "2040-02-14 10:00-11:00", "--miles 15"))
    for i, day in ["07", "08", "09", "10"] {
      _ = output_of(request("Kerra", "2027-01-{day} 18:00-19:00"))
      _ = output_of("assign {i + 2} ann")
    }

    // Ride 2 is too long ago, ride 5 has no figure, and ride 1 is on offer once more.
    _ = output_of("busy ann 2040-02-14 09:00-17:00")
    move_clock_to("2027-02-04T12:00:00Z")
    _ = output_of("free ann 2040-02-14 09:00-17:00 --clear-busy")
    for command in [
      "drove 2 9",
      "estimate 3 9",
      "drove 3 1",
      "estimate 4 0",
      "miles ann 2027-02-01 7",
    ] {
      _ = output_of(command)
    }

    expect output_of("driver ann") == """
      ann, 01, 3 seats
      Drove 7 miles on 2027-02-01
      Ride 3 on 2027-01-08: 1 mile
      Ride 4 on 2027-01-09: about 0 miles
      Ride 1 on 2040-02-14: about 15 miles
      Free Tue 2040-02-14 09:00-17:00

      """
    expect output_of("driver bob") == "bob, 02, 3 seats\n"
  })
}

test "whatever fails, real miles are kept completely or not at all" with scenarios {
  with_driven_ride(() => check_all_or_nothing("drove 1 22", reads: [january_statement]))
}

test "real miles that race with another command are entered before it or after" with scenarios {
  rival = each("drove 1 30", "cancel 1 --not-driven", january_statement)
  with_driven_ride(() => check_concurrent("drove 1 22", rival, reads: [january_statement]))
}

test "two rides that are entered at once are offered as if in turn" with scenarios {
  with_scheme(() => {
    enter_drivers()
    check_concurrent(morning_ride, afternoon_ride, reads: ["sheet 2027-01-08"])
  })
}

test "two rides that are entered at once go to different drivers" with scenarios {
  with_scheme(() => {
    enter_drivers()
    racers = [morning_ride, afternoon_ride].map(words => start_command(words))
    expect racers.map(racer => racer.wait_for_exit(1m)) == [0, 0]
    expect listed_mileage() == "40 40"
  })
}
