// Mileage statements, and the rides on them that aren't over yet.
import server/scenarios
import ../main {
  enter_drivers, expect_bad_usage, expect_refusal, january_statement, move_clock_to, output_of,
  request, run_with_wrong_clock, with_saved_scheme, with_scheme,
}

// A scheme from before rides had miles. Rides 1 and 2 are over, and 2 ran past midnight into March.
const no_ride_miles_bytes: [u8] = embed "../samples/no-ride-miles.json"

// Ride 1 is over, and the rest are in February 2040. Bob has rides 2 and 3, ride 4 is cancelled,
// ride 5 has no driver, and ann has ride 6, on the 15th.
const not_over_yet_bytes: [u8] = embed "../samples/not-over-yet.json"

test "an older scheme's rides get miles, which share the work and are paid" with scenarios {
  with_saved_scheme(no_ride_miles_bytes, () => {
    expect output_of(request("'Mrs Jago'", "2040-02-14 10:00-11:00", "--miles 40"))
      == "Ride 4, Tue 2040-02-14 10:00-11:00: offered to ann until Tue 2040-02-14 10:00\n"
    expect output_of(request("'Mrs Jago'", "2040-02-14 12:00-13:00", "--miles 10"))
      == "Ride 5, Tue 2040-02-14 12:00-13:00: offered to bob until Tue 2040-02-14 12:00\n"
    expect output_of("estimate 5 15") == "Ride 5: about 15 miles.\n"
    expect output_of("decline 4 ann")
      == "Ride 4, Tue 2040-02-14 10:00-11:00: offered to bob until Tue 2040-02-14 10:00\n"
    expect output_of("drivers") == """
      Driver  Phone  Room     Recent miles
      ann     01     3 seats  0
      bob     02     3 seats  55

      """
    expect_refusal("drove 5 12", "ride 5 hasn't been driven")
    expect output_of("drove 1 22") == "Ride 1: ann drove 22 miles.\n"
    expect output_of("statement 2026-02-01 2026-02-28") == """
      Mileage from 2026-02-01 to 2026-02-28, at 45p a mile
      ann: 22 miles, £9.90
        Ride 1 on 2026-02-10, Paul to Hayle: 22 miles
      bob: 0 miles, £0.00
        Ride 2 on 2026-02-28, Paul to Truro: MILES NEEDED
      Total: 22 miles, £9.90

      """
  })
}

test "a statement's dates are in order, and its rate is 0 to 1000 pence" with scenarios {
  with_saved_scheme(no_ride_miles_bytes, () => {
    _ = output_of("drove 1 1")
    _ = output_of("drove 2 65535")
    expect output_of("statement 0000-01-01 9999-12-31 --pence 1000") == """
      Mileage from 0000-01-01 to 9999-12-31, at 1000p a mile
      ann: 1 mile, £10.00
        Ride 1 on 2026-02-10, Paul to Hayle: 1 mile
      bob: 65535 miles, £655350.00
        Ride 2 on 2026-02-28, Paul to Truro: 65535 miles
      Total: 65536 miles, £655360.00

      """
    expect output_of("statement 2026-02-10 2026-02-10 --pence 0")
      .ends_with("Total: 1 mile, £0.00\n")
    expect output_of("statement 2026-03-01 2026-03-31")
      == "Mileage from 2026-03-01 to 2026-03-31, at 45p a mile\nTotal: 0 miles, £0.00\n"
    expect_bad_usage("statement 2026-02-02 2026-02-01", "LAST is before FIRST")
    for pence in ["-1", "1001", "4.5"] {
      expect_bad_usage("statement 2026-02-01 2026-02-28 --pence {pence}", "--pence")
    }
  })
}

test "a ride is on the statement for its UK pickup date, once it's over" with scenarios {
  with_scheme(() => {
    enter_drivers()

    // In summer, this pickup is on the day before in UTC.
    _ = output_of(request("Jago", "2027-07-01 00:30-02:00", "--miles 40"))
    _ = output_of("assign 1 ann")
    move_clock_to("2027-07-01T00:59:00Z")
    expect not output_of("statement 2027-07-01 2027-07-31").contains("ann")
    move_clock_to("2027-07-01T01:00:00Z")
    expect not output_of("statement 2027-06-01 2027-06-30").contains("ann")
    expect output_of("statement 2027-07-01 2027-07-31")
      .contains("Ride 1 on 2027-07-01, Zennor to Truro: MILES NEEDED")
  })
}

test "a statement ends with its period's rides that aren't over yet" with scenarios {
  with_saved_scheme(not_over_yet_bytes, () => {
    expect output_of("statement 2026-02-01 2040-02-14") == """
      Mileage from 2026-02-01 to 2040-02-14, at 45p a mile
      ann: 22 miles, £9.90
        Ride 1 on 2026-02-10, Paul to Hayle: 22 miles
      Total: 22 miles, £9.90
      NOT OVER YET: ride 5 on 2040-02-13, Zennor to Truro
      NOT OVER YET: ride 2 on 2040-02-14, Paul to Truro
      NOT OVER YET: ride 3 on 2040-02-14, Paul to Hayle

      """
  })
}

test "a ride on a statement's last evening is not over yet until its hours end" with scenarios {
  with_scheme(() => {
    enter_drivers()
    _ = output_of(request("Jago", "2027-01-31 22:00-01:00+1"))
    _ = output_of("assign 1 ann")
    if each(false, true) { run_with_wrong_clock("drove 1 22") }
    for now in ["2027-01-31T17:00:00Z", "2027-02-01T00:59:00Z"] {
      move_clock_to(now)
      expect output_of(january_statement).lines()[1..]
        == ["Total: 0 miles, £0.00", "NOT OVER YET: ride 1 on 2027-01-31, Zennor to Truro"]
      expect not output_of("statement 2027-02-01 2027-02-28").contains("Zennor")
    }

    move_clock_to("2027-02-01T01:00:00Z")
    printed = output_of(january_statement)
    expect printed.contains("  Ride 1 on 2027-01-31") and not printed.contains("NOT OVER YET")
  })
}
