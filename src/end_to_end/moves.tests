// Moving a ride: who keeps it, what's refused, and what drivers are told.
import io
import server/scenarios {
  check_all_or_nothing, check_concurrent, main_host, move_clock, remove_file, run_command,
  start_command, write_file,
}
import ../main {
  enter_drivers, expect_bad_usage, expect_no_change, expect_refusal, letter_to, move_clock_to,
  outbox, output_of, request, run_with_wrong_clock, with_open_offer, with_saved_scheme, with_scheme,
}

// Ride 1 is booked with bob, ann has declined ride 2, ride 3 is over and ride 4 is cancelled.
const before_moves_bytes: [u8] = embed "../samples/before-moves.json"

// Ann is booked for ride 1, and has the offer of ride 2 until its pickup at 10:00.
fn with_booking_and_offer(scene: fn()) {
  with_scheme("--answer-time 100h", () => {
    enter_drivers()
    _ = output_of(request("Jago", "2027-01-08 14:00-15:00"))
    _ = output_of("accept 1 ann")
    expect output_of(request("Kerra", "2027-01-08 10:00-11:00")).contains("offered to ann")
    scene()
  })
}

const move_onto_ride_2 = "move 1 2027-01-08 10:30-11:30"

test "an older scheme's rides can be moved, and the day sheet goes by their new hours"
    with scenarios {
  with_saved_scheme(before_moves_bytes, () => {
    expect output_of("move 1 2040-02-16 14:00-16:00")
      == "Ride 1, Thu 2040-02-16 14:00-16:00: booked with bob (02)\n"
    expect output_of("move 1 2040-02-16 15:00-17:00")
      == "Ride 1, Thu 2040-02-16 15:00-17:00: booked with bob (02)\n"
    expect output_of("move 2 2040-02-14 12:00-13:00")
      == "Ride 2, Tue 2040-02-14 12:00-13:00: offered to ann until Tue 2040-02-14 12:00\n"
    expect output_of("move 2 2040-02-16 12:00-13:00")
      == "Ride 2, Thu 2040-02-16 12:00-13:00: NO DRIVER\n"
    expect_refusal("move 1 2026-02-16 15:00-17:00", "that time has already passed")
    expect_refusal("move 3 2040-02-17 10:00-11:00", "ride 3 is over")
    expect_refusal("move 4 2040-02-17 10:00-11:00", "ride 4 is cancelled")
    expect output_of("sheet 2040-02-16") == """
      Day sheet for Thursday 2040-02-16
      Ride  Time         Passenger      Journey          Needs   Driver
      2     12:00-13:00  Mr Kitto (07)  Paul to Hayle    1 seat  NO DRIVER
      1     15:00-17:00  Mrs Jago (08)  Zennor to Truro  1 seat  bob (02)

      """
    expect output_of("sheet 2040-02-14") == "There are no rides on Tuesday 2040-02-14.\n"
  })
}

test "a move that's refused or badly written changes nothing" with scenarios {
  with_saved_scheme(before_moves_bytes, () => {
    _ = output_of(request("'MRS. JAGO'", "2040-02-15 10:00-11:00"))
    expect_no_change(() => {
      expect_refusal("move 6 2040-02-16 10:00-11:00", "there is no ride 6")
      expect_refusal("move 4 2040-02-20 10:00-11:00", "ride 4 is cancelled")
      expect_refusal("move 3 2026-02-10 10:00-11:00", "ride 3 is over")
      expect_refusal("move 5 2027-01-06 07:00-08:00", "that time has already passed")
      expect_refusal("move 1 2040-02-15 10:59-12:00", "that journey is already entered, as ride 5")
      expect_refusal("move 5 2040-02-14 09:00-10:01", "that journey is already entered, as ride 1")
      expect_bad_usage("move 0 2040-02-16 10:00-11:00", "RIDE")
      expect_bad_usage("move 1 2040-02-30 10:00-11:00", "DATE")
      expect_bad_usage("move 1 2040-02-16 11:00-10:00", "hours such as 09:00-12:30")
      expect_bad_usage("move 1 2027-03-28 01:30-09:00", "the clocks change on 2027-03-28")
      expect_bad_usage("move 1 9999-12-31 23:00-01:00+1", "past the year 9999")
    })

    // Ride 4 is the same journey, but it's cancelled.
    expect output_of("move 2 2040-02-20 10:00-11:00").contains("NO DRIVER")
  })
}

test "a move to the same hours keeps the offer, its deadline and earlier refusals" with scenarios {
  accepts_first = each(false, true)
  with_open_offer(() => {
    offered = output_of("decline 1 ann")
    line = if accepts_first { output_of("accept 1 bob") } else { offered }
    move_clock(1h)
    expect_no_change(() => { expect output_of("move 1 2027-01-08 14:00-15:00") == line })
  })
}

test "a moved booking keeps its driver even when they're busy, and they get a new letter"
    with scenarios {
  with_open_offer(() => {
    for command in ["estimate 1 40", "decline 1 ann", "accept 1 bob"] { _ = output_of(command) }
    _ = output_of("busy bob 2027-01-08 22:00-23:30")
    expect output_of("move 1 2027-01-08 23:00-01:00+1")
      == "Ride 1, Fri 2027-01-08 23:00-01:00+1: booked with bob (02)\n"
    expect outbox("bob")[2..] == ["00000005-ride-1-booked.txt"]
    expect letter_to("bob", "00000005-ride-1-booked") == """
      Driver: bob (02)

      Ride 1 is yours. The passenger is Jago (07).

      When: Fri 2027-01-08 23:00-01:00+1
      Moved from: Fri 2027-01-08 14:00-15:00
      From: Zennor
      To: Truro
      Needs: 1 seat
      Miles: about 40

      """
    expect output_of("driver bob").ends_with("Busy Fri 2027-01-08 22:00-23:30\n")

    // Ann's refusal was for the old time.
    _ = output_of("free ann 2027-01-08 22:00-02:00+1")
    expect output_of("decline 1 bob").contains("offered to ann")
  })
}

test "a moved booking displaces its driver's offers, but not their other bookings" with scenarios {
  with_open_offer(() => {
    _ = output_of("accept 1 ann")
    expect output_of(request("Kerra", "2027-01-08 10:00-11:00")).contains("offered to ann")
    _ = output_of(request("Lowen", "2027-01-08 11:00-12:00"))
    _ = output_of("accept 3 ann")
    expect_no_change(() => {
      expect_refusal("move 1 2027-01-08 10:30-11:01", "ann has ride 3 at that time")
    })

    expect output_of("move 1 2027-01-08 10:30-11:00").contains("booked with ann")
    expect outbox("ann")[5..] == ["00000006-ride-2-withdrawn.txt", "00000007-ride-1-booked.txt"]
    expect outbox("bob") == ["00000008-ride-2-offer.txt"]
  })
}

test "a moved offer is withdrawn, unless a new one takes its place" with scenarios {
  with_open_offer(() => {
    // The ride's own miles don't count against ann when it's offered afresh.
    _ = output_of("estimate 1 40")
    move_clock(1h)
    expect output_of("move 1 2027-01-08 14:30-15:30")
      == "Ride 1, Fri 2027-01-08 14:30-15:30: offered to ann until Wed 2027-01-06 13:00\n"
    expect outbox("ann")[1..] == ["00000003-ride-1-offer.txt"]
    expect letter_to("ann", "00000003-ride-1-offer").contains("When: Fri 2027-01-08 14:30-15:30")

    _ = output_of("free bob 2027-01-09 09:00-17:00")
    expect output_of("move 1 2027-01-09 14:30-15:30").contains("offered to bob")
    expect outbox("ann")[2..] == ["00000004-ride-1-withdrawn.txt"]
    expect_refusal("accept 1 ann", "ride 1 isn't on offer to ann")
  })
}

test "a missed ride can be moved, and then all who passed are asked again" with scenarios {
  with_open_offer(() => {
    _ = output_of("decline 1 ann")
    move_clock_to("2027-01-08T15:00:00Z")
    expect output_of("calls").contains("MISSED")
    expect_refusal("move 1 2027-01-08 14:00-15:00", "that time has already passed")
    expect output_of("move 1 2027-01-08 16:00-17:00").contains("offered to ann")
    expect output_of("decline 1 ann").contains("offered to bob")

    // As with a request, nobody is offered hours that have begun.
    expect output_of("move 1 2027-01-08 14:30-15:30").contains("NO DRIVER")
    expect output_of("calls").contains("MISSED")
  })
}

test "a ride that was only over by a wrong clock moves with its driver and its real miles"
    with scenarios {
  seats = each(3, 0)
  with_open_offer(() => {
    _ = output_of("accept 1 ann")
    run_with_wrong_clock("drove 1 22")
    run_with_wrong_clock("change-driver ann --seats {seats}")
    expect output_of("move 1 2027-02-01 10:00-11:00").contains("booked with ann")
    expect outbox("ann").last() == "00000003-ride-1-booked.txt"
    expect output_of("driver ann").contains("Ride 1 on 2027-02-01: 22 miles")
  })
}

test "a driver whose outbox is broken is on the call list when their ride moves" with scenarios {
  with_scheme(() => {
    enter_drivers()
    _ = output_of(request("Jago", "2027-01-08 14:00-15:00"))
    write_file("village/outbox/bob", "in the way")
    _ = run_command("assign 1 bob")
    expect run_command("move 1 2027-01-09 10:00-11:00").exit_code == 4
    expect run_command("calls").stdout.starts_with("Tell bob (02)")

    remove_file("village/outbox/bob")
    _ = output_of("expire")
    expect outbox("bob") == ["00000004-ride-1-booked.txt"]
    expect letter_to("bob", "00000004-ride-1-booked").contains("When: Sat 2027-01-09 10:00-11:00")
  })
}

test "a driver who is rung about a moved ride is given its new hours and its old ones"
    with scenarios {
  with_saved_scheme(before_moves_bytes, () => {
    main_host().run_function(() => io.make_folders("village/outbox"))
    write_file("village/outbox/bob", "in the way")
    moved = run_command("move 1 2040-02-16 14:00-16:00")
    expect (moved.exit_code, moved.stdout)
      == (4, "Ride 1, Thu 2040-02-16 14:00-16:00: booked with bob (02)\n")

    calls = run_command("calls")
    expect calls.exit_code == 4 and calls.stdout.ends_with("""
      Tell bob (02), whose outbox can't be written:
        Ride 1 is yours. The passenger is Mrs Jago (08).
        When: Thu 2040-02-16 14:00-16:00
        Moved from: Tue 2040-02-14 10:00-11:00

      """)
  })
}

test "every kind of letter about a moved ride gives its hours before the latest move"
    with scenarios {
  with_open_offer(() => {
    for name in ["ann", "bob"] { _ = output_of("free {name} 2027-01-10 09:00-17:00") }
    _ = output_of("move 1 2027-01-09 10:00-11:00")
    expect letter_to("ann", "00000002-ride-1-withdrawn")
      .contains("When: Sat 2027-01-09 10:00-11:00\nMoved from: Fri 2027-01-08 14:00-15:00\nFrom:")

    // Only the first of these counts.
    _ = output_of("move 1 2027-01-10 12:00-13:00")
    _ = output_of("move 1 2027-01-10 12:00-13:00")
    expect_refusal("move 1 2026-01-10 12:00-13:00", "that time has already passed")

    move_clock(4h)
    for command in ["decline 1 bob", "assign 1 ann", "cancel 1"] { _ = output_of(command) }
    for (driver, name) in [
      ("ann", "00000003-ride-1-offer"),
      ("ann", "00000004-ride-1-expired"),
      ("bob", "00000005-ride-1-offer"),
      ("bob", "00000006-ride-1-declined"),
      ("ann", "00000007-ride-1-booked"),
      ("ann", "00000008-ride-1-cancelled"),
    ] {
      expect letter_to(driver, name)
        .contains("When: Sun 2027-01-10 12:00-13:00\nMoved from: Sat 2027-01-09 10:00-11:00\nFrom:")
    }
  })
}

test "whatever fails, a booking moves with all its letters or not at all" with scenarios {
  with_booking_and_offer(() => check_all_or_nothing(move_onto_ride_2, reads: ["sheet 2027-01-08"]))
}

test "a move and an acceptance that race for a driver's hours act as if in turn" with scenarios {
  with_booking_and_offer(() => {
    check_concurrent(move_onto_ride_2, "accept 2 ann", reads: ["sheet 2027-01-08"])
  })
}

test "of a move and an acceptance that race for a driver's hours, only one wins" with scenarios {
  rivals: List<Text> = [move_onto_ride_2, "accept 2 ann"]
  with_booking_and_offer(() => {
    racers = each(rivals, rivals.reversed()).map(words => start_command(words))
    exit_codes = racers.map(racer => racer.wait_for_exit(1m))
    expect exit_codes.has(0) and exit_codes.has(1)
  })
}
