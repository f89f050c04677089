// Offers, the answers to them, and the outboxes that they're written to.
import server/scenarios { move_clock, read_file, remove_file, run_command, write_file }
import ../main {
  expect_bad_usage, expect_refusal, outbox, output_of, with_open_offer, with_saved_scheme,
}

// Ann's offer of ride 1 has run out, and bob is next. Only cat has the room for ride 2, which runs
// past midnight, and she isn't listed as free. Ride 3 was missed.
const overdue_offer_bytes: [u8] = embed "../samples/overdue-offer.json"

test "any command moves an overdue offer on, even one that is refused" with scenarios {
  command = each("expire", "drivers", "sheet", "driver nobody")
  with_open_offer(() => {
    move_clock(5h)
    _ = run_command(command)
    move_clock(1h)
    expect output_of("sheet 2027-01-08").contains("offered to bob until Wed 2027-01-06 17:00")
  })
}

test "a late answer doesn't disturb the next driver" with scenarios {
  with_open_offer(() => {
    move_clock(4h)
    expect_refusal("accept 1 ann", "too late: the offer of ride 1 to ann has run out")
    expect output_of("decline 1 ann").contains("offered to bob")
    expect output_of("accept 1 bob") == "Ride 1, Fri 2027-01-08 14:00-15:00: booked with bob (02)\n"
    expect_refusal("accept 1 ann", "ride 1 isn't on offer to ann")
    expect_refusal("accept 2 ann", "there is no ride 2")
    expect_bad_usage("accept 0 ann", "RIDE")
  })
}

test "a ride that is refused or given back goes to the next driver at once" with scenarios {
  accepts_first = each(false, true)
  with_open_offer(() => {
    if accepts_first { _ = output_of("accept 1 ann") }
    expect_refusal("decline 1 bob", "ride 1 isn't on offer to bob")
    expect output_of("decline 1 ann").contains("offered to bob until Wed 2027-01-06 12:00")
    expect output_of("decline 1 bob").contains("NO DRIVER")
  })
}

test "each driver's outbox tells them what happened, once" with scenarios {
  with_open_offer(() => {
    expect read_file("village/outbox/ann/00000001-ride-1-offer.txt") == """
      Driver: ann (01)

      Can you drive ride 1? Please answer by Wed 2027-01-06 12:00.

      When: Fri 2027-01-08 14:00-15:00
      From: Zennor
      To: Truro
      Needs: 1 seat

      """
    remove_file("village/outbox/ann/00000001-ride-1-offer.txt")
    move_clock(4h)
    _ = output_of("accept 1 bob")
    _ = output_of("accept 1 bob")
    expect outbox("ann") == ["00000002-ride-1-expired.txt"]
    expect outbox("bob") == ["00000003-ride-1-offer.txt", "00000004-ride-1-booked.txt"]
    expect read_file("village/outbox/bob/00000004-ride-1-booked.txt") is some(letter)
      and letter.contains("Jago (07)")
  })
}

test "a broken outbox delays only its own messages" with scenarios {
  with_open_offer(() => {
    write_file("village/outbox/bob", "in the way")
    ran = run_command("decline 1 ann")
    expect ran.exit_code == 4 and ran.stderr.contains("outbox/bob")
    expect outbox("ann").last() == "00000002-ride-1-declined.txt"

    move_clock(9h)
    remove_file("village/outbox/bob")
    expect output_of("sheet 2027-01-08").contains("offered to bob until Wed 2027-01-06 21:00")
    expect outbox("bob") == ["00000004-ride-1-offer.txt"]
  })
}

test "a coordinator takes two answers, rings round and prints the day sheet" with scenarios {
  with_saved_scheme(overdue_offer_bytes, () => {
    expect_refusal("accept 1 ann", "too late: the offer of ride 1 to ann has run out")
    expect output_of("accept 1 bob") == "Ride 1, Tue 2040-02-14 10:00-11:00: booked with bob (02)\n"
    expect output_of("calls") == """
      Ride 3, Tue 2026-02-10 10:00-11:00: Ms Nance (06)
        Paul to Truro, 1 seat
        MISSED: it has no driver, and the pickup time has passed. Ring the passenger, then cancel or assign it.

      Ride 2, Tue 2040-02-14 23:00-01:00+1: Mr Kitto (07)
        Paul to Hayle, 1 wheelchair
        No driver is left to offer it to.
        Try cat (03): not listed as free

      """
    expect_refusal("assign 2 ann", "ann's vehicle doesn't have the room that ride 2 needs")
    expect output_of("assign 2 cat")
      == "Ride 2, Tue 2040-02-14 23:00-01:00+1: booked with cat (03)\n"
    expect output_of("sheet 2040-02-15") == """
      Day sheet for Wednesday 2040-02-15
      Ride  Time                          Passenger      Journey        Needs         Driver
      2     Tue 2040-02-14 23:00-01:00+1  Mr Kitto (07)  Paul to Hayle  1 wheelchair  cat (03)

      """
    expect output_of("miles ann 2026-02-10 120") == "ann's recent mileage is 0.\n"
    expect_refusal("init", "that folder already has a scheme")
  })
}
