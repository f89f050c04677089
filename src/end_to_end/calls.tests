// The list of rides that need a phone call.
import server/scenarios { move_clock, run_command, write_file }
import ../main { move_clock_to, output_of, with_open_offer }

test "a ride with nobody left to ask is on the call list until a driver is free" with scenarios {
  with_open_offer(() => {
    expect output_of("calls") == "No rides need a phone call.\n"
    _ = output_of("add-driver cat --phone 03 --seats 3")
    _ = output_of("add-driver dan --phone 04 --seats 0")
    _ = output_of("miles bob 2027-01-06 10")
    _ = output_of("decline 1 ann")
    move_clock(4h)
    expect output_of("calls") == """
      Ride 1, Fri 2027-01-08 14:00-15:00: Jago (07)
        Zennor to Truro, 1 seat
        No driver is left to offer it to.
        Try cat (03): not listed as free
        Try bob (02): didn't answer

      """
    _ = output_of("free cat 2027-01-08 14:00-15:00")
    expect output_of("calls") == "No rides need a phone call.\n"
  })
}

test "an urgent ride is on the call list, and a missed one stays until it's cancelled"
    with scenarios {
  with_open_offer(() => {
    move_clock(29h)
    expect output_of("calls") == "No rides need a phone call.\n"
    move_clock(1h)
    expect output_of("calls").contains("The pickup is soon, and bob hasn't answered yet.")
    move_clock(1000h)
    expect output_of("calls").contains("MISSED")
    _ = output_of("cancel 1")
    expect output_of("calls") == "No rides need a phone call.\n"
  })
}

test "a ride that's given back on the way isn't said to have had no driver" with scenarios {
  with_open_offer(() => {
    _ = output_of("accept 1 ann")
    move_clock_to("2027-01-08T14:30:00Z")
    _ = output_of("decline 1 ann")
    calls = output_of("calls")
    expect calls.contains("Ring the passenger") and not calls.contains("had no driver")
  })
}

test "messages that can't be written are on the call list" with scenarios {
  with_open_offer(() => {
    write_file("village/outbox/bob", "in the way")
    _ = run_command("decline 1 ann")
    expect run_command("calls").stdout.contains("The offer couldn't be written to bob's outbox.")
    _ = run_command("cancel 1")
    expect run_command("calls").stdout == """
      Tell bob (02), whose outbox can't be written:
        Ride 1 is cancelled. Please don't drive it.
        When: Fri 2027-01-08 14:00-15:00

      """
  })
}
