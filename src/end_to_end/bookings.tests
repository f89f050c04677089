// Assigning and cancelling rides.
import server/scenarios
import ../main {
  enter_drivers, expect_refusal, move_clock_to, outbox, output_of, request, run_with_wrong_clock,
  with_open_offer, with_scheme,
}

test "assigning a ride withdraws the offers that stand in its way" with scenarios {
  with_open_offer(() => {
    expect output_of(request("Kerra", "2027-01-08 14:30-16:00")).contains("offered to bob")
    expect output_of("assign 1 bob").contains("booked with bob")
    expect outbox("ann")[1..] == ["00000003-ride-1-withdrawn.txt", "00000006-ride-2-offer.txt"]
    expect outbox("bob")[1..] == ["00000004-ride-2-withdrawn.txt", "00000005-ride-1-booked.txt"]
    expect_refusal("accept 1 ann", "ride 1 isn't on offer to ann")
    expect_refusal("assign 1 ann", "bob is booked for ride 1, and has to decline it first")
    expect_refusal("assign 2 bob", "bob has ride 1 at that time")
  })
}

test "assigning needs room, but not free hours" with scenarios {
  with_open_offer(() => {
    _ = output_of(request("Kerra", "2027-01-09 10:00-11:00", "--wheelchairs 1"))
    expect_refusal("assign 2 bob", "bob's vehicle doesn't have the room that ride 2 needs")
    _ = output_of("change-driver bob --wheelchairs 1")
    expect output_of("assign 2 bob").contains("booked with bob")
  })
}

test "a busy driver isn't asked, but can be assigned, and stays busy" with scenarios {
  with_scheme(() => {
    enter_drivers()
    _ = output_of("busy ann 2027-01-08 14:59-16:00")
    _ = output_of("free ann 2027-01-08 09:00-17:00")
    expect output_of(request("Jago", "2027-01-08 14:00-15:00")).contains("offered to bob")

    page = output_of("driver ann")
    expect page.ends_with("Busy Fri 2027-01-08 14:59-16:00\n")
    expect output_of("assign 1 ann").contains("booked with ann")
    expect_refusal(
      "busy ann 2027-01-07 14:00-15:00 --days 2",
      "ann is booked for ride 1, and has to decline it first",
    )
    expect output_of("driver ann") == page
  })
}

test "a ride that's over can't be given back, or to another driver" with scenarios {
  with_open_offer(() => {
    _ = output_of("accept 1 ann")
    move_clock_to("2027-01-08T15:00:00Z")
    expect_refusal(each("decline 1 ann", "assign 1 bob"), "ride 1 is over")
    expect output_of("sheet").contains("ann (01)")
  })
}

test "cancelling tells the driver, and frees their time and the journey" with scenarios {
  accepts_first = each(false, true)
  with_open_offer(() => {
    if accepts_first { _ = output_of("accept 1 ann") }
    expect output_of("cancel 1") == "Ride 1, Fri 2027-01-08 14:00-15:00: cancelled\n"
    expect outbox("ann").last() is some(name) and name.ends_with("ride-1-cancelled.txt")
    expect_refusal("accept 1 ann", "ride 1 is cancelled")
    expect_refusal("assign 1 bob", "ride 1 is cancelled")
    expect output_of(request("Jago", "2027-01-08 14:30-15:30")).contains("offered to ann")
  })
}

test "a ride that's over is only cancelled if it wasn't driven" with scenarios {
  with_open_offer(() => {
    _ = output_of("accept 1 ann")
    move_clock_to("2027-01-08T15:00:00Z")
    expect_refusal("cancel 1", "ride 1 is over: if it wasn't driven, cancel it with --not-driven")
    expect output_of("sheet").contains("ann (01)")
    expect outbox("ann").last() == "00000002-ride-1-booked.txt"

    expect output_of("cancel 1 --not-driven") == "Ride 1, Fri 2027-01-08 14:00-15:00: cancelled\n"
    expect outbox("ann").last() == "00000003-ride-1-cancelled.txt"
  })
}

test "--not-driven makes no difference to a ride that's coming, under way or missed"
    with scenarios {
  option = each("", "--not-driven")
  (is_booked, time_of_day) = each((true, "09:00"), (true, "14:59"), (false, "15:00"))
  with_open_offer(() => {
    if is_booked { _ = output_of("accept 1 ann") }
    run_with_wrong_clock("expire")
    move_clock_to("2027-01-08T{time_of_day}:00Z")
    expect output_of("cancel 1 {option}") == "Ride 1, Fri 2027-01-08 14:00-15:00: cancelled\n"
  })
}
