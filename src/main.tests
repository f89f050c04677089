// These tests run the real main on a simulated machine.
import io
import time
import server/scenarios {
  CommandResult, check_all_or_nothing, check_concurrent, main_host, move_clock, read_file,
  remove_file, run_command, start_command, write_file,
}

fn on_empty_machine(scene: fn()) {
  scenarios.run(main, autostart: false, settings: ["RIDES_DIR=village"], scene)
}

// The scene begins at 08:00 on Wednesday 2027-01-06.
pub fn with_scheme(options: Str = "", scene: fn()) {
  on_empty_machine(() => {
    move_clock_to("2027-01-06T08:00:00Z")
    _ = output_of("init {options}")
    scene()
  })
}

const scheme_file = "village/scheme.json"

// The scene begins at the same time, with those contents in the scheme's file.
pub fn with_saved_scheme(contents: [u8], scene: fn()) {
  with_scheme(() => {
    write_file(scheme_file, contents)
    scene()
  })
}

pub fn enter_drivers() {
  _ = output_of("add-driver ann --phone 01 --seats 3")
  _ = output_of("add-driver bob --phone 02 --seats 3")
  _ = output_of("free ann 2027-01-08 09:00-17:00")
  _ = output_of("free bob 2027-01-08 09:00-17:00")
}

// Ride 1 is on offer to ann until 12:00, and bob is next in line.
pub fn with_open_offer(scene: fn()) {
  with_scheme(() => {
    enter_drivers()
    expect output_of(request("Jago", "2027-01-08 14:00-15:00"))
      == "Ride 1, Fri 2027-01-08 14:00-15:00: offered to ann until Wed 2027-01-06 12:00\n"
    scene()
  })
}

// `move_clock` drops any fraction of a millisecond, which would leave the clock just short.
pub fn move_clock_to(moment: Str) {
  move_clock((time.parse(moment) else panic("it's a valid time")) - Clock.now() + 1ms)
}

// Runs one command with the clock a year ahead, and then puts the clock right.
pub fn run_with_wrong_clock(arguments: Str) {
  move_clock(24h * 365)
  _ = output_of(arguments)
  move_clock(24h * -365)
}

// Runs a command that has to succeed.
pub fn output_of(arguments: Str) -> Text {
  ran = run_command(arguments)
  expect (ran.exit_code, ran.stderr) == (0, "")
  ran.stdout
}

pub fn expect_refusal(arguments: Str, message: Str) {
  expect run_command(arguments) == CommandResult { exit_code: 1, stderr: "rides: {message}\n" }
}

pub fn expect_bad_usage(arguments: Str, words: Str) {
  ran = run_command(arguments)
  expect ran.exit_code == 2 and ran.stderr.contains(words)
}

pub fn expect_no_change(scene: fn()) {
  before = (saved_scheme(), outbox("ann"), outbox("bob"))
  scene()
  expect (saved_scheme(), outbox("ann"), outbox("bob")) == before
}

pub fn request(passenger: Str, date_and_hours: Str, options: Str = "") -> Text {
  "request {date_and_hours} --passenger {passenger} --phone 07 --from Zennor --to Truro {options}"
}

const january_statement = "statement 2027-01-01 2027-01-31"

fn saved_scheme() -> Text? { read_file(scheme_file) }

// Returns the last column of the list of drivers.
fn listed_mileage() -> Text {
  output_of("drivers").lines()[1..].filter_map(line => line.words().last()).join(" ")
}

pub fn outbox(driver: Str) -> List<Text> {
  main_host().run_function(() => {
    io.list_names("village/outbox/{driver}") catch io.Error { reason: :missing, .. } { [] }
  })
}

pub fn letter_to(driver: Str, name: Str) -> Text {
  read_file("village/outbox/{driver}/{name}.txt") else panic("that letter was written")
}

test "a scheme is set up once, and on purpose" with scenarios {
  on_empty_machine(() => {
    expect_bad_usage("drivers", "that folder has no scheme")
    expect_bad_usage("init --answer-time 0s", "1s or more")
    expect output_of("init") == "The scheme is set up.\n"
    expect_refusal("init", "that folder already has a scheme")
    expect_bad_usage("--dir elsewhere drivers", "that folder has no scheme")
  })
}

test "drivers are kept, and listed by name" with scenarios {
  with_scheme(() => {
    _ = output_of("add-driver bob --phone 02 --seats 1 --wheelchairs 1")
    _ = output_of("add-driver ann --phone 01 --seats 3")
    expect_refusal("add-driver ann --phone 03 --seats 1", "there is already a driver called ann")
    expect_bad_usage("add-driver ../x --phone 03 --seats 1", "lower-case letters")
    expect_bad_usage("add-driver cat --phone '0\n3' --seats 1", "one line of text")
    expect output_of("drivers") == """
      Driver  Phone  Room                  Recent miles
      ann     01     3 seats               0
      bob     02     1 seat, 1 wheelchair  0

      """
  })
}

test "a damaged state is reported and left alone" with scenarios {
  with_saved_scheme(`{"answer_ti`, () => {
    ran = run_command("add-driver ann --phone 01 --seats 3")
    expect ran.exit_code == 3 and ran.stderr.contains("scheme.json is damaged")
    expect saved_scheme() == `{"answer_ti`
  })
}

test "free hours repeat, join up and can be taken back" with scenarios {
  with_scheme(() => {
    _ = output_of("add-driver ann --phone 01 --seats 3")
    expect output_of("free ann 2027-01-05 09:00-12:00 --days 2 --weeks 2")
      == "ann is free Tue 2027-01-05 09:00-12:00, and on 3 more days.\n"
    _ = output_of("free ann 2027-01-06 12:00-14:00")
    _ = output_of("busy ann 2027-01-12 10:00-11:00")
    expect output_of("driver ann") == """
      ann, 01, 3 seats
      Free Wed 2027-01-06 09:00-14:00
      Free Tue 2027-01-12 09:00-10:00
      Free Tue 2027-01-12 11:00-12:00
      Free Wed 2027-01-13 09:00-12:00
      Busy Tue 2027-01-12 10:00-11:00

      """
    expect_refusal("free bob 2027-01-06 09:00-12:00", "there is no driver called bob")
    expect_bad_usage("free ann 2027-01-06 12:00-09:00", "hours such as 09:00-12:30")
    expect_bad_usage("free ann 2027-03-28 01:30-09:00", "the clocks change on 2027-03-28")
  })
}

test "busy hours stand until they're cleared, and are listed until they end" with scenarios {
  with_scheme(() => {
    _ = output_of("add-driver ann --phone 01 --seats 3")
    expect output_of("busy ann 2040-02-14 10:00-12:00")
      == "ann is busy Tue 2040-02-14 10:00-12:00.\n"
    expect output_of("free ann 2040-02-07 09:00-17:00 --weeks 2") == """
      ann is free Tue 2040-02-07 09:00-17:00, and on 1 more day.
      Still busy Tue 2040-02-14 10:00-12:00

      """
    expect output_of("free ann 2040-02-14 11:00-13:00 --clear-busy")
      == "ann is free Tue 2040-02-14 11:00-13:00.\n"
    expect output_of("driver ann") == """
      ann, 01, 3 seats
      Free Tue 2040-02-07 09:00-17:00
      Free Tue 2040-02-14 09:00-10:00
      Free Tue 2040-02-14 11:00-17:00
      Busy Tue 2040-02-14 10:00-11:00

      """
    expect_bad_usage("busy ann 2040-02-14 10:00-12:00 --clear-busy", "unknown option")

    move_clock_to("2040-02-14T10:59:00Z")
    expect output_of("driver ann").contains("Busy")
    move_clock_to("2040-02-14T11:00:00Z")
    expect not output_of("driver ann").contains("Busy")
  })
}

test "busy or free hours that have all ended are refused, and nothing is recorded" with scenarios {
  command = each(
    "busy ann 2026-01-21 09:00-17:00",
    "free ann 2026-01-21 09:00-17:00 --weeks 4",
    "free ann 2026-01-21 09:00-17:00 --clear-busy",
    // The last repeat of each of these has just ended.
    "busy ann 2026-12-29 07:00-08:00 --days 2 --weeks 2",
    "free ann 2027-01-03 22:00-08:00+1 --days 3",
  )

  with_open_offer(() => {
    expect_no_change(() => expect_refusal(command, "that time has already passed"))
  })
}

test "busy or free hours are taken if their last repeat hasn't ended" with scenarios {
  (command, option, label) =
    each(("busy", "", "Busy"), ("free", "", "Free"), ("free", "--clear-busy", "Free"))
  with_scheme(() => {
    _ = output_of("add-driver ann --phone 01 --seats 3")
    expect output_of("{command} ann 2026-12-29 07:00-08:01 --days 2 --weeks 2 {option}")
      == "ann is {command} Tue 2026-12-29 07:00-08:01, and on 3 more days.\n"
    expect output_of("driver ann") == "ann, 01, 3 seats\n{label} Wed 2027-01-06 07:00-08:01\n"
  })
}

test "a driver's mileage and vehicle can be corrected" with scenarios {
  with_scheme(() => {
    _ = output_of("add-driver ann --phone 01 --seats 3")
    _ = output_of("miles ann 2027-01-06 120")
    _ = output_of("miles ann 2026-12-01 500")
    expect output_of("miles ann 2027-01-02 7") == "ann's recent mileage is 127.\n"
    expect output_of("miles ann 2027-01-06 12") == "ann's recent mileage is 19.\n"
    expect_refusal("miles ann 2027-01-07 1", "miles can't be entered for a day that hasn't come")
    _ = output_of("miles ann 2027-01-03 1")
    _ = output_of("change-driver ann --wheelchairs 1")
    expect output_of("driver ann") == """
      ann, 01, 3 seats, 1 wheelchair
      Drove 7 miles on 2027-01-02
      Drove 1 mile on 2027-01-03
      Drove 12 miles on 2027-01-06

      """
  })
}

test "the day sheet has that day's rides, in order of pickup" with scenarios {
  with_scheme(() => {
    expect output_of("sheet") == "There are no rides on Wednesday 2027-01-06.\n"
    _ = output_of(request("Jago", "2027-01-08 14:00-15:00"))
    _ = output_of(request("Kerra", "2027-01-08 09:00-11:00", "--wheelchairs 1"))
    _ = output_of(request("Lowen", "2027-01-09 00:00-01:00"))
    _ = output_of(request("Mabyn", "2027-01-07 23:00-01:00+1", "--seats 2"))
    expect output_of("sheet 2027-01-08") == """
      Day sheet for Friday 2027-01-08
      Ride  Time                          Passenger   Journey          Needs         Driver
      4     Thu 2027-01-07 23:00-01:00+1  Mabyn (07)  Zennor to Truro  2 seats       NO DRIVER
      2     09:00-11:00                   Kerra (07)  Zennor to Truro  1 wheelchair  NO DRIVER
      1     14:00-15:00                   Jago (07)   Zennor to Truro  1 seat        NO DRIVER

      """
    expect output_of("sheet 9999-12-31") == "There are no rides on Friday 9999-12-31.\n"
  })
}

test "a ride can't be entered twice, or in the past" with scenarios {
  with_scheme(() => {
    _ = output_of(request("Jago", "2027-01-08 14:00-15:00"))
    expect_refusal(
      request("JAGO", "2027-01-08 14:15-15:30"),
      "that journey is already entered, as ride 1",
    )
    expect_refusal(request("Jago", "2026-01-08 14:00-15:00"), "that time has already passed")
  })
}

test "a stray space or full stop doesn't get a journey a second driver" with scenarios {
  with_scheme(() => {
    enter_drivers()
    _ = output_of(request("'Mrs Jago'", "2027-01-08 14:00-15:00"))
    expect_refusal(
      request(each("'Mrs  Jago'", "'Mrs. Jago'"), "2027-01-08 14:00-15:00"),
      "that journey is already entered, as ride 1",
    )
  })
}

// Ann is booked for their ride 1, from 10:00 to 11:00. Its phone and its destination aren't those
// that `request` gives, since neither makes it another journey.
fn with_booking_for(passenger: Str, scene: fn()) {
  with_scheme(() => {
    enter_drivers()
    _ = output_of(
      "request 2027-01-08 10:00-11:00 --passenger {passenger} --phone 05 --from Zennor --to Hayle"
    )
    _ = output_of("accept 1 ann")
    scene()
  })
}

const already_ride_1 = "that journey is already entered, as ride 1"

test "a name with a dotless i is the same in capitals, when entered or moved" with scenarios {
  passenger = each("'MRS YILMAZ'", "'MRS YİLMAZ'", "'Mrs Yilmaz'")
  with_booking_for("'Mrs Yılmaz'", () => {
    expect_refusal(request(passenger, "2027-01-08 10:00-11:00"), already_ride_1)
    _ = output_of(request(passenger, "2027-01-08 11:00-12:00"))
    expect_refusal("move 2 2027-01-08 10:00-11:00", already_ride_1)
  })
}

test "a name that differs by a vowel sign is another passenger's, when entered or moved"
    with scenarios {
  is_moved = each(false, true)
  with_booking_for("कमल", () => {
    if is_moved { _ = output_of(request("कमला", "2027-01-08 14:00-15:00")) }
    command = if is_moved {
      "move 2 2027-01-08 10:00-11:00"
    } else {
      request("कमला", "2027-01-08 10:00-11:00")
    }

    expect output_of(command)
      == "Ride 2, Fri 2027-01-08 10:00-11:00: offered to bob until Wed 2027-01-06 12:00\n"
    expect_refusal(request("कमल", "2027-01-08 10:00-11:00"), already_ride_1)
  })
}

test "any command moves an overdue offer on, even one that is refused" with scenarios {
  command = each("expire", "drivers", "sheet", "driver nobody")
  with_open_offer(() => {
    move_clock(5h)
    _ = run_command(command)
    move_clock(1h)
    expect output_of("sheet 2027-01-08").contains("offered to bob until Wed 2027-01-06 17:00")
  })
}

test "miles stop counting against a driver at the UK's midnight, 28 days on" with scenarios {
  (driven, now, first, second) = each(
    ("2027-01-06", "2027-02-02T23:59:00Z", "bob", "ann"),
    ("2027-01-06", "2027-02-03T00:00:00Z", "ann", "bob"),
    // The clocks go forward in between, so midnight is at 23:00 UTC.
    ("2027-03-10", "2027-04-06T22:59:00Z", "bob", "ann"),
    ("2027-03-10", "2027-04-06T23:00:00Z", "ann", "bob"),
  )

  with_scheme(() => {
    enter_drivers()
    move_clock_to("{driven}T12:00:00Z")
    _ = output_of("miles ann {driven} 100")
    move_clock(24h)
    _ = output_of("miles bob {time.date(Clock.now())} 10")
    for name in ["ann", "bob"] { _ = output_of("free {name} 2027-05-01 09:00-17:00") }

    move_clock_to(now)
    expect output_of(request("Jago", "2027-05-01 14:00-15:00")).contains("offered to {first}")
    _ = output_of(request("Kerra", "2027-05-02 14:00-15:00"))
    to_ring = output_of("calls").lines().filter(line => line.contains("Try"))
    expect to_ring.map(line => line.words().get(1)) == [first, second]
  })
}

test "a ride's miles count for whoever holds it, and stop as soon as they lose it" with scenarios {
  (command, mileage) = each(
    ("accept 1 ann", "40 0"),
    ("estimate 1 15", "15 0"),
    ("decline 1 ann", "0 40"),
    ("assign 1 bob", "0 40"),
    ("busy ann 2027-01-08 14:00-15:00", "0 40"),
    ("change-driver ann --seats 0", "0 40"),
    ("cancel 1", "0 0"),
  )

  with_open_offer(() => {
    _ = output_of("estimate 1 40")
    expect listed_mileage() == "40 0"
    _ = output_of(command)
    expect listed_mileage() == mileage
  })
}

test "an offer that runs out stops counting before the next driver is chosen" with scenarios {
  with_open_offer(() => {
    _ = output_of("estimate 1 40")
    _ = output_of("add-driver cat --phone 03 --seats 3")
    _ = output_of("free cat 2027-01-08 09:00-12:00")
    _ = output_of("miles cat 2027-01-06 10")
    expect output_of(request("Kerra", "2027-01-08 10:00-11:00")).contains("offered to bob")
    move_clock(4h)
    expect output_of("sheet 2027-01-08").lines()[2].contains("offered to ann")
    expect listed_mileage() == "0 40 10"
  })
}

test "a ride counts until the UK's midnight, 28 days on from its pickup date" with scenarios {
  with_scheme(() => {
    enter_drivers()

    // In summer, this pickup is on the day before in UTC.
    _ = output_of(request("Jago", "2027-07-01 00:30-01:00+1", "--miles 40"))
    _ = output_of("assign 1 ann")
    expect output_of("miles ann 2027-01-06 5") == "ann's recent mileage is 45.\n"
    move_clock_to("2027-07-28T22:59:00Z")
    expect listed_mileage() == "40 0"
    _ = output_of("drove 1 0")
    expect listed_mileage() == "0 0"
    _ = output_of("drove 1 22")
    expect listed_mileage() == "22 0"
    move_clock_to("2027-07-28T23:00:00Z")
    expect listed_mileage() == "0 0"
  })
}

test "a driver's page lists the rides that count, after their other miles" with scenarios {
  with_scheme(() => {
    enter_drivers()
    _ = output_of("free ann 2040-02-14 09:00-17:00")
    _ = output_of(request("Jago", "2040-02-14 10:00-11:00", "--miles 15"))
    for i, day in ["07", "08", "09", "10"] {
      _ = output_of(request("Kerra", "2027-01-{day} 18:00-19:00"))
      _ = output_of("assign {i + 2} ann")
    }

    // Ride 2 is too long ago, ride 5 has no figure, and ride 1 is on offer once more.
    _ = output_of("busy ann 2040-02-14 09:00-17:00")
    move_clock_to("2027-02-04T12:00:00Z")
    _ = output_of("free ann 2040-02-14 09:00-17:00 --clear-busy")
    for command in [
      "drove 2 9",
      "estimate 3 9",
      "drove 3 1",
      "estimate 4 0",
      "miles ann 2027-02-01 7",
    ] {
      _ = output_of(command)
    }

    expect output_of("driver ann") == """
      ann, 01, 3 seats
      Drove 7 miles on 2027-02-01
      Ride 3 on 2027-01-08: 1 mile
      Ride 4 on 2027-01-09: about 0 miles
      Ride 1 on 2040-02-14: about 15 miles
      Free Tue 2040-02-14 09:00-17:00

      """
    expect output_of("driver bob") == "bob, 02, 3 seats\n"
  })
}

test "a late answer doesn't disturb the next driver" with scenarios {
  with_open_offer(() => {
    move_clock(4h)
    expect_refusal("accept 1 ann", "too late: the offer of ride 1 to ann has run out")
    expect output_of("decline 1 ann").contains("offered to bob")
    expect output_of("accept 1 bob") == "Ride 1, Fri 2027-01-08 14:00-15:00: booked with bob (02)\n"
    expect_refusal("accept 1 ann", "ride 1 isn't on offer to ann")
    expect_refusal("accept 2 ann", "there is no ride 2")
    expect_bad_usage("accept 0 ann", "RIDE")
  })
}

test "a ride that is refused or given back goes to the next driver at once" with scenarios {
  accepts_first = each(false, true)
  with_open_offer(() => {
    if accepts_first { _ = output_of("accept 1 ann") }
    expect_refusal("decline 1 bob", "ride 1 isn't on offer to bob")
    expect output_of("decline 1 ann").contains("offered to bob until Wed 2027-01-06 12:00")
    expect output_of("decline 1 bob").contains("NO DRIVER")
  })
}

test "each driver's outbox tells them what happened, once" with scenarios {
  with_open_offer(() => {
    expect read_file("village/outbox/ann/00000001-ride-1-offer.txt") == """
      Driver: ann (01)

      Can you drive ride 1? Please answer by Wed 2027-01-06 12:00.

      When: Fri 2027-01-08 14:00-15:00
      From: Zennor
      To: Truro
      Needs: 1 seat

      """
    remove_file("village/outbox/ann/00000001-ride-1-offer.txt")
    move_clock(4h)
    _ = output_of("accept 1 bob")
    _ = output_of("accept 1 bob")
    expect outbox("ann") == ["00000002-ride-1-expired.txt"]
    expect outbox("bob") == ["00000003-ride-1-offer.txt", "00000004-ride-1-booked.txt"]
    expect read_file("village/outbox/bob/00000004-ride-1-booked.txt") is some(letter)
      and letter.contains("Jago (07)")
  })
}

test "offers and bookings give the latest estimate, and other letters don't" with scenarios {
  with_scheme(() => {
    enter_drivers()
    _ = output_of(request("Jago", "2027-01-08 14:00-15:00", "--miles 40"))
    expect output_of("estimate 1 1500") == "Ride 1: about 1500 miles.\n"
    expect outbox("ann") == ["00000001-ride-1-offer.txt"] and outbox("bob").is_empty()
    _ = output_of("accept 1 ann")
    _ = output_of("cancel 1")
    expect letter_to("ann", "00000001-ride-1-offer").ends_with("Needs: 1 seat\nMiles: about 40\n")
    expect letter_to("ann", "00000002-ride-1-booked").ends_with("1 seat\nMiles: about 1500\n")
    expect letter_to("ann", "00000003-ride-1-cancelled").ends_with("Needs: 1 seat\n")
  })
}

test "an estimate is 0 to 65535 miles, for a ride that isn't cancelled" with scenarios {
  with_open_offer(() => {
    expect output_of("estimate 1 0") == "Ride 1: about 0 miles.\n"
    expect output_of("estimate 1 1") == "Ride 1: about 1 mile.\n"
    expect output_of("estimate 1 65535") == "Ride 1: about 65535 miles.\n"
    for miles in ["-1", "65536", "1.5"] {
      expect_bad_usage("estimate 1 {miles}", "MILES")
      expect_bad_usage(request("Kerra", "2027-01-08 10:00-11:00", "--miles {miles}"), "--miles")
    }

    expect_refusal("estimate 2 5", "there is no ride 2")
    _ = output_of("cancel 1")
    expect_refusal("estimate 1 5", "ride 1 is cancelled")
  })
}

test "real miles are only taken for a ride that has a driver and is over" with scenarios {
  with_open_offer(() => {
    expect_refusal("drove 1 22", "ride 1 hasn't been driven")
    _ = output_of("accept 1 ann")
    _ = output_of(request("Kerra", "2027-01-07 10:00-11:00"))
    move_clock_to("2027-01-08T14:59:00Z")
    expect_refusal("drove 1 22", "ride 1 hasn't been driven")
    expect_refusal("drove 2 22", "ride 2 hasn't been driven")  // It was missed.
    expect_refusal("drove 3 22", "there is no ride 3")

    move_clock_to("2027-01-08T15:00:00Z")
    expect output_of("drove 1 22") == "Ride 1: ann drove 22 miles.\n"
    expect output_of("drove 1 1") == "Ride 1: ann drove 1 mile.\n"
    expect_bad_usage("drove 1 65536", "MILES")
    expect outbox("ann").last() == "00000002-ride-1-booked.txt"

    _ = output_of("cancel 1 --not-driven")
    expect_refusal("drove 1 22", "ride 1 hasn't been driven")
  })
}

// A scheme as the first version saved it, with every kind of status and message. Don't bring it up
// to date: villages still have files like it.
const sample_bytes: [u8] = embed "samples/scheme.json"

fn sample_scheme() -> Str { sample_bytes.utf8() else panic("the sample is text") }

test "a scheme that the first version saved is still read" with scenarios {
  with_saved_scheme(sample_scheme(), () => {
    expect output_of("sheet 2027-01-05").contains("ann (01)")
    expect output_of("sheet 2027-01-08") == """
      Day sheet for Friday 2027-01-08
      Ride  Time         Passenger    Journey        Needs                 Driver
      2     10:00-11:00  Kerra (072)  Paul to Hayle  1 seat, 1 wheelchair  bob (02)
      3     14:00-15:00  Lowen (073)  Paul to Truro  1 seat                offered to ann until Wed 2027-01-06 12:00
      4     16:00-17:00  Mabyn (074)  Paul to Truro  2 seats               NO DRIVER
      5     18:00-19:00  Nance (075)  Paul to Truro  1 seat                cancelled

      """
    expect output_of("driver ann") == """
      ann, 01, 3 seats
      Drove 12 miles on 2027-01-05
      Free Fri 2027-01-08 09:00-12:00
      Free Fri 2027-01-08 13:00-17:00

      """

    // The offer hadn't been written, so its time starts afresh, in a new message.
    expect outbox("ann") == [
      "00000018-ride-4-expired.txt", "00000019-ride-5-withdrawn.txt", "00000021-ride-3-offer.txt",
    ]
    expect outbox("bob") == [
      "00000015-ride-2-booked.txt", "00000016-ride-3-declined.txt", "00000020-ride-5-cancelled.txt",
    ]
  })
}

test "of all the kinds of letter, only a booking names a passenger" with scenarios {
  with_saved_scheme(sample_scheme(), () => {
    _ = output_of("expire")

    // Passengers' numbers are 071 to 075.
    secrets = ["Jago", "Kerra", "Lowen", "Mabyn", "Nance", "07"]
    expect outbox("ann").size + outbox("bob").size == 6
    for driver in ["ann", "bob"] {
      for name in outbox(driver) {
        letter = read_file("village/outbox/{driver}/{name}") else panic("it was just listed")
        told = secrets.filter(secret => letter.contains(secret))
        if name == "00000015-ride-2-booked.txt" {
          expect told == ["Kerra", "07"] and letter.contains("(072)")
        } else {
          expect told.is_empty()
        }
      }
    }
  })
}

// Each row changes one piece of the sample.
table Damage          | good: Str             | bad: Str              | complaint: Str {
  unordered_hours     | "08T13:00"            | "08T08:00"            | "out of order, or touch"
  touching_hours      | "08T13:00"            | "08T12:00"            | "out of order, or touch"
  no_answer_time      | "14400"               | "0"                   | "under a second"
  no_room             | `{"booked": "bob"}`   | `{"booked": "ann"}`   | "doesn't have room"
  offer_when_busy     | "08T13:00"            | "08T14:30"            | "outside its driver's free hours"
  two_rides_at_once   | "05T11:00"            | "08T14:30"            | "two rides at once"
  unknown_past_driver | `{"over": "ann"}`     | `{"over": "zed"}`     | "past ride's driver is unknown"
  unknown_reader      | `15, "driver": "bob"` | `15, "driver": "zed"` | "unknown ride or driver"
  unknown_ride        | `"ride": 1,`          | `"ride": 5,`          | "unknown ride or driver"
  unknown_both        | `"bob", "ride": 1,`   | `"zed", "ride": 77,`  | "unknown ride or driver"
  others_booking      | `15, "driver": "bob"` | `15, "driver": "ann"` | "isn't so"
  others_offer        | `17, "driver": "ann"` | `17, "driver": "bob"` | "isn't so"
  false_cancelling    | `"news": "booked"`    | `"news": "cancelled"` | "isn't so"
  repeated_number     | `"number": 16`        | `"number": 15`        | "wrongly numbered"
  number_to_come      | `"last_number": 20`   | `"last_number": 19`   | "wrongly numbered"
}

fn expect_damage(good: Str, bad: Str, complaint: Str) {
  expect sample_scheme().count(good) == 1
  damaged = sample_scheme().replace(good, bad)
  with_saved_scheme(damaged, () => {
    ran = run_command("calls")
    expect ran.exit_code == 3 and ran.stderr.contains(complaint)
    expect saved_scheme() == damaged
    expect outbox("ann").is_empty() and outbox("bob").is_empty()
  })
}

test "a saved scheme that breaks a rule is reported and left alone" with scenarios {
  damage = each(Damage.all)
  expect_damage(damage.good, damage.bad, damage.complaint)
}

test "a saved scheme with an offer in busy hours is reported and left alone" with scenarios {
  busy = `"busy": {"spans": [{"start": "2027-01-08T14:30:00Z", "end": "2027-01-08T16:00:00Z"}]}`
  expect_damage(`"phone": "01"`, `"phone": "01", ` + busy, "overlaps its driver's busy hours")
}

test "a saved scheme with real miles on a driverless ride is reported and left alone"
    with scenarios {
  waiting = `"status": "waiting"`
  expect_damage(waiting, `"real_miles": 5, ` + waiting, "real miles, but no driver")
}

test "a saved scheme with no message numbers left is reported and left alone" with scenarios {
  expect_damage(`"last_number": 20`, `"last_number": 9223372036854775807`, "last_number")
}

test "whatever a saved number is, a command works or reports damage" with scenarios {
  sample = sample_scheme()
  var starts = List<Int>()
  for at in 0..sample.size {
    if sample[at].is_digit() and sample[..at].ends_with(": ") { starts.push(at) }
  }

  start = each(starts)
  end = sample.skip(start, ascii_set("0123456789"))
  number = each(-1, 0, 255, 1_000_000_000_000, Int.max_value() - 1, Int.max_value())
  edited = "{sample[..start]}{number}{sample[end..]}"
  with_saved_scheme(edited, () => {
    // This makes one message as it catches up, and then another.
    ran = run_command("cancel 2")
    if ran.stderr.contains("scheme.json is damaged") {
      expect ran.exit_code == 3 and saved_scheme() == edited
    } else {
      expect (ran.exit_code, ran.stdout) == (0, "Ride 2, Fri 2027-01-08 10:00-11:00: cancelled\n")
      _ = output_of("calls")
    }
  })
}

test "a broken outbox delays only its own messages" with scenarios {
  with_open_offer(() => {
    write_file("village/outbox/bob", "in the way")
    ran = run_command("decline 1 ann")
    expect ran.exit_code == 4 and ran.stderr.contains("outbox/bob")
    expect outbox("ann").last() == "00000002-ride-1-declined.txt"

    move_clock(9h)
    remove_file("village/outbox/bob")
    expect output_of("sheet 2027-01-08").contains("offered to bob until Wed 2027-01-06 21:00")
    expect outbox("bob") == ["00000004-ride-1-offer.txt"]
  })
}

test "assigning a ride withdraws the offers that stand in its way" with scenarios {
  with_open_offer(() => {
    expect output_of(request("Kerra", "2027-01-08 14:30-16:00")).contains("offered to bob")
    expect output_of("assign 1 bob").contains("booked with bob")
    expect outbox("ann")[1..] == ["00000003-ride-1-withdrawn.txt", "00000006-ride-2-offer.txt"]
    expect outbox("bob")[1..] == ["00000004-ride-2-withdrawn.txt", "00000005-ride-1-booked.txt"]
    expect_refusal("accept 1 ann", "ride 1 isn't on offer to ann")
    expect_refusal("assign 1 ann", "bob is booked for ride 1, and has to decline it first")
    expect_refusal("assign 2 bob", "bob has ride 1 at that time")
  })
}

test "assigning needs room, but not free hours" with scenarios {
  with_open_offer(() => {
    _ = output_of(request("Kerra", "2027-01-09 10:00-11:00", "--wheelchairs 1"))
    expect_refusal("assign 2 bob", "bob's vehicle doesn't have the room that ride 2 needs")
    _ = output_of("change-driver bob --wheelchairs 1")
    expect output_of("assign 2 bob").contains("booked with bob")
  })
}

test "a busy driver isn't asked, but can be assigned, and stays busy" with scenarios {
  with_scheme(() => {
    enter_drivers()
    _ = output_of("busy ann 2027-01-08 14:59-16:00")
    _ = output_of("free ann 2027-01-08 09:00-17:00")
    expect output_of(request("Jago", "2027-01-08 14:00-15:00")).contains("offered to bob")

    page = output_of("driver ann")
    expect page.ends_with("Busy Fri 2027-01-08 14:59-16:00\n")
    expect output_of("assign 1 ann").contains("booked with ann")
    expect_refusal(
      "busy ann 2027-01-07 14:00-15:00 --days 2",
      "ann is booked for ride 1, and has to decline it first",
    )
    expect output_of("driver ann") == page
  })
}

test "a ride that's over can't be given back, or to another driver" with scenarios {
  with_open_offer(() => {
    _ = output_of("accept 1 ann")
    move_clock_to("2027-01-08T15:00:00Z")
    expect_refusal(each("decline 1 ann", "assign 1 bob"), "ride 1 is over")
    expect output_of("sheet").contains("ann (01)")
  })
}

test "a booking is still to come once a wrong clock has been put right" with scenarios {
  with_open_offer(() => {
    _ = output_of("accept 1 ann")
    run_with_wrong_clock("expire")
    expect_refusal(
      each("change-driver ann --seats 0", "busy ann 2027-01-08 14:30-16:00", "assign 1 bob"),
      "ann is booked for ride 1, and has to decline it first",
    )
    expect output_of("assign 1 ann").contains("booked with ann")
    expect output_of("decline 1 ann").contains("offered to bob")
  })
}

test "a driver whose room went under a wrong clock can decline, but can't give up more"
    with scenarios {
  with_scheme(() => {
    enter_drivers()
    for name in ["ann", "bob"] { _ = output_of("change-driver {name} --wheelchairs 2") }
    _ = output_of(request("Kitto", "2027-01-08 14:00-15:00", "--seats 1 --wheelchairs 2"))
    _ = output_of("accept 1 ann")
    run_with_wrong_clock("change-driver ann --wheelchairs 0")

    expect output_of("calls") == "No rides need a phone call.\n"
    _ = output_of("miles ann 2027-01-06 12")
    _ = output_of("free ann 2027-01-09 09:00-17:00")
    _ = output_of("busy ann 2027-01-08 09:00-14:00")
    _ = output_of("change-driver ann --phone 09 --seats 1")
    _ = output_of("change-driver ann --wheelchairs 1")
    for less in ["--seats 0", "--wheelchairs 0"] {
      expect_refusal(
        "change-driver ann {less}",
        "ann is booked for ride 1, and has to decline it first",
      )
    }

    expect output_of("decline 1 ann").contains("offered to bob")
  })
}

test "an offer that ran out under a wrong clock stays run out" with scenarios {
  with_open_offer(() => {
    run_with_wrong_clock("expire")
    expect_refusal("accept 1 ann", "too late: the offer of ride 1 to ann has run out")
    expect output_of("sheet 2027-01-08").contains("offered to bob")
  })
}

test "a new phone number leaves the driver's vehicle and offer alone" with scenarios {
  with_open_offer(() => {
    expect output_of("change-driver ann --phone 09") == "ann is on 09, and has room for 3 seats.\n"
    expect output_of("accept 1 ann").contains("booked with ann (09)")
  })
}

test "cancelling tells the driver, and frees their time and the journey" with scenarios {
  accepts_first = each(false, true)
  with_open_offer(() => {
    if accepts_first { _ = output_of("accept 1 ann") }
    expect output_of("cancel 1") == "Ride 1, Fri 2027-01-08 14:00-15:00: cancelled\n"
    expect outbox("ann").last() is some(name) and name.ends_with("ride-1-cancelled.txt")
    expect_refusal("accept 1 ann", "ride 1 is cancelled")
    expect_refusal("assign 1 bob", "ride 1 is cancelled")
    expect output_of(request("Jago", "2027-01-08 14:30-15:30")).contains("offered to ann")
  })
}

test "a ride that's over is only cancelled if it wasn't driven" with scenarios {
  with_open_offer(() => {
    _ = output_of("accept 1 ann")
    move_clock_to("2027-01-08T15:00:00Z")
    expect_refusal("cancel 1", "ride 1 is over: if it wasn't driven, cancel it with --not-driven")
    expect output_of("sheet").contains("ann (01)")
    expect outbox("ann").last() == "00000002-ride-1-booked.txt"

    expect output_of("cancel 1 --not-driven") == "Ride 1, Fri 2027-01-08 14:00-15:00: cancelled\n"
    expect outbox("ann").last() == "00000003-ride-1-cancelled.txt"
  })
}

test "--not-driven makes no difference to a ride that's coming, under way or missed"
    with scenarios {
  option = each("", "--not-driven")
  (is_booked, time_of_day) = each((true, "09:00"), (true, "14:59"), (false, "15:00"))
  with_open_offer(() => {
    if is_booked { _ = output_of("accept 1 ann") }
    run_with_wrong_clock("expire")
    move_clock_to("2027-01-08T{time_of_day}:00Z")
    expect output_of("cancel 1 {option}") == "Ride 1, Fri 2027-01-08 14:00-15:00: cancelled\n"
  })
}

// A scheme as it was saved by a command that ran with the clock past 2040.
const wrong_clock_bytes: [u8] = embed "samples/wrong-clock.json"

test "of two archived rides, only the past one is over" with scenarios {
  with_saved_scheme(wrong_clock_bytes, () => {
    expect_refusal(
      "change-driver ann --wheelchairs 0",
      "ann is booked for ride 1, and has to decline it first",
    )
    expect output_of("decline 1 ann")
      == "Ride 1, Tue 2040-02-14 10:00-11:00: offered to bob until Tue 2040-02-14 10:00\n"
    expect_refusal("cancel 2", "ride 2 is over: if it wasn't driven, cancel it with --not-driven")
    expect output_of("cancel 2 --not-driven") == "Ride 2, Tue 2026-02-10 10:00-11:00: cancelled\n"
  })
}

// A scheme from before rides had miles. Rides 1 and 2 are over, and 2 ran past midnight into March.
const no_ride_miles_bytes: [u8] = embed "samples/no-ride-miles.json"

test "an older scheme's rides get miles, which share the work and are paid" with scenarios {
  with_saved_scheme(no_ride_miles_bytes, () => {
    expect output_of(request("'Mrs Jago'", "2040-02-14 10:00-11:00", "--miles 40"))
      == "Ride 4, Tue 2040-02-14 10:00-11:00: offered to ann until Tue 2040-02-14 10:00\n"
    expect output_of(request("'Mrs Jago'", "2040-02-14 12:00-13:00", "--miles 10"))
      == "Ride 5, Tue 2040-02-14 12:00-13:00: offered to bob until Tue 2040-02-14 12:00\n"
    expect output_of("estimate 5 15") == "Ride 5: about 15 miles.\n"
    expect output_of("decline 4 ann")
      == "Ride 4, Tue 2040-02-14 10:00-11:00: offered to bob until Tue 2040-02-14 10:00\n"
    expect output_of("drivers") == """
      Driver  Phone  Room     Recent miles
      ann     01     3 seats  0
      bob     02     3 seats  55

      """
    expect_refusal("drove 5 12", "ride 5 hasn't been driven")
    expect output_of("drove 1 22") == "Ride 1: ann drove 22 miles.\n"
    expect output_of("statement 2026-02-01 2026-02-28") == """
      Mileage from 2026-02-01 to 2026-02-28, at 45p a mile
      ann: 22 miles, £9.90
        Ride 1 on 2026-02-10, Paul to Hayle: 22 miles
      bob: 0 miles, £0.00
        Ride 2 on 2026-02-28, Paul to Truro: MILES NEEDED
      Total: 22 miles, £9.90

      """
  })
}

test "a statement's dates are in order, and its rate is 0 to 1000 pence" with scenarios {
  with_saved_scheme(no_ride_miles_bytes, () => {
    _ = output_of("drove 1 1")
    _ = output_of("drove 2 65535")
    expect output_of("statement 0000-01-01 9999-12-31 --pence 1000") == """
      Mileage from 0000-01-01 to 9999-12-31, at 1000p a mile
      ann: 1 mile, £10.00
        Ride 1 on 2026-02-10, Paul to Hayle: 1 mile
      bob: 65535 miles, £655350.00
        Ride 2 on 2026-02-28, Paul to Truro: 65535 miles
      Total: 65536 miles, £655360.00

      """
    expect output_of("statement 2026-02-10 2026-02-10 --pence 0")
      .ends_with("Total: 1 mile, £0.00\n")
    expect output_of("statement 2026-03-01 2026-03-31")
      == "Mileage from 2026-03-01 to 2026-03-31, at 45p a mile\nTotal: 0 miles, £0.00\n"
    expect_bad_usage("statement 2026-02-02 2026-02-01", "LAST is before FIRST")
    for pence in ["-1", "1001", "4.5"] {
      expect_bad_usage("statement 2026-02-01 2026-02-28 --pence {pence}", "--pence")
    }
  })
}

test "a ride is on the statement for its UK pickup date, once it's over" with scenarios {
  with_scheme(() => {
    enter_drivers()

    // In summer, this pickup is on the day before in UTC.
    _ = output_of(request("Jago", "2027-07-01 00:30-02:00", "--miles 40"))
    _ = output_of("assign 1 ann")
    move_clock_to("2027-07-01T00:59:00Z")
    expect not output_of("statement 2027-07-01 2027-07-31").contains("ann")
    move_clock_to("2027-07-01T01:00:00Z")
    expect not output_of("statement 2027-06-01 2027-06-30").contains("ann")
    expect output_of("statement 2027-07-01 2027-07-31")
      .contains("Ride 1 on 2027-07-01, Zennor to Truro: MILES NEEDED")
  })
}

// Ride 1 is over, and the rest are in February 2040. Bob has rides 2 and 3, ride 4 is cancelled,
// ride 5 has no driver, and ann has ride 6, on the 15th.
const not_over_yet_bytes: [u8] = embed "samples/not-over-yet.json"

test "a statement ends with its period's rides that aren't over yet" with scenarios {
  with_saved_scheme(not_over_yet_bytes, () => {
    expect output_of("statement 2026-02-01 2040-02-14") == """
      Mileage from 2026-02-01 to 2040-02-14, at 45p a mile
      ann: 22 miles, £9.90
        Ride 1 on 2026-02-10, Paul to Hayle: 22 miles
      Total: 22 miles, £9.90
      NOT OVER YET: ride 5 on 2040-02-13, Zennor to Truro
      NOT OVER YET: ride 2 on 2040-02-14, Paul to Truro
      NOT OVER YET: ride 3 on 2040-02-14, Paul to Hayle

      """
  })
}

test "a ride on a statement's last evening is not over yet until its hours end" with scenarios {
  with_scheme(() => {
    enter_drivers()
    _ = output_of(request("Jago", "2027-01-31 22:00-01:00+1"))
    _ = output_of("assign 1 ann")
    if each(false, true) { run_with_wrong_clock("drove 1 22") }
    for now in ["2027-01-31T17:00:00Z", "2027-02-01T00:59:00Z"] {
      move_clock_to(now)
      expect output_of(january_statement).lines()[1..]
        == ["Total: 0 miles, £0.00", "NOT OVER YET: ride 1 on 2027-01-31, Zennor to Truro"]
      expect not output_of("statement 2027-02-01 2027-02-28").contains("Zennor")
    }

    move_clock_to("2027-02-01T01:00:00Z")
    printed = output_of(january_statement)
    expect printed.contains("  Ride 1 on 2027-01-31") and not printed.contains("NOT OVER YET")
  })
}

test "a ride with nobody left to ask is on the call list until a driver is free" with scenarios {
  with_open_offer(() => {
    expect output_of("calls") == "No rides need a phone call.\n"
    _ = output_of("add-driver cat --phone 03 --seats 3")
    _ = output_of("add-driver dan --phone 04 --seats 0")
    _ = output_of("miles bob 2027-01-06 10")
    _ = output_of("decline 1 ann")
    move_clock(4h)
    expect output_of("calls") == """
      Ride 1, Fri 2027-01-08 14:00-15:00: Jago (07)
        Zennor to Truro, 1 seat
        No driver is left to offer it to.
        Try cat (03): not listed as free
        Try bob (02): didn't answer

      """
    _ = output_of("free cat 2027-01-08 14:00-15:00")
    expect output_of("calls") == "No rides need a phone call.\n"
  })
}

test "an urgent ride is on the call list, and a missed one stays until it's cancelled"
    with scenarios {
  with_open_offer(() => {
    move_clock(29h)
    expect output_of("calls") == "No rides need a phone call.\n"
    move_clock(1h)
    expect output_of("calls").contains("The pickup is soon, and bob hasn't answered yet.")
    move_clock(1000h)
    expect output_of("calls").contains("MISSED")
    _ = output_of("cancel 1")
    expect output_of("calls") == "No rides need a phone call.\n"
  })
}

test "a ride that's given back on the way isn't said to have had no driver" with scenarios {
  with_open_offer(() => {
    _ = output_of("accept 1 ann")
    move_clock_to("2027-01-08T14:30:00Z")
    _ = output_of("decline 1 ann")
    calls = output_of("calls")
    expect calls.contains("Ring the passenger") and not calls.contains("had no driver")
  })
}

test "messages that can't be written are on the call list" with scenarios {
  with_open_offer(() => {
    write_file("village/outbox/bob", "in the way")
    _ = run_command("decline 1 ann")
    expect run_command("calls").stdout.contains("The offer couldn't be written to bob's outbox.")
    _ = run_command("cancel 1")
    expect run_command("calls").stdout == """
      Tell bob (02), whose outbox can't be written:
        Ride 1 is cancelled. Please don't drive it.
        When: Fri 2027-01-08 14:00-15:00

      """
  })
}

// One command of each kind that can move ride 1 or its drivers.
table Rival   | arguments: Str {
  accept_ann  | "accept 1 ann"
  accept_bob  | "accept 1 bob"
  decline     | "decline 1 ann"
  expire      | "expire"
  assign      | "assign 1 bob"
  move        | "move 1 2027-01-08 15:00-16:00"
  cancel      | "cancel 1"
  estimate    | "estimate 1 40"
  busy        | "busy ann 2027-01-08 14:00-15:00"
  overlapping | "request 2027-01-08 14:30-16:00 --passenger Kerra --phone 07 --from Paul --to Truro"
}

test "two commands at once act as if one ran after the other" (
  first: Rival,
  second: Rival,
  is_overdue: Bool,
) with scenarios {
  set_time_limit(120s)
  with_open_offer(() => {
    if is_overdue { move_clock(4h) }
    check_concurrent(first.arguments, second.arguments, reads: ["sheet 2027-01-08", "drivers"])
  })
}

test "an acceptance that waits for the lock until after its deadline is too late" with scenarios {
  with_open_offer(() => {
    move_clock(4h - 3s)
    racers = main_host().run_function(() => {
      _lock = io.lock("village/")
      started = ["accept 1 ann", "expire", "accept 1 bob"].map(words => start_command(words))
      scenarios.wait(5s)
      started
    })

    expect racers.map(racer => racer.wait_for_exit(1m)) == [1, 0, 0]
    expect outbox("ann")[1..] == ["00000002-ride-1-expired.txt"]
    expect output_of("sheet 2027-01-08").contains("bob (02)")
  })
}

test "a command that's held up says what it's waiting for, and goes on waiting" with scenarios {
  with_scheme(() => {
    sheet = main_host().run_function(() => {
      _lock = io.lock("village/")
      started = start_command("sheet")
      scenarios.wait(1m)
      started
    })

    expect sheet.wait_for_exit(1m) == 0
    expect sheet.stderr().contains("waiting") and sheet.stderr().contains("village")
  })
}

test "whatever fails, a change and its messages happen completely or not at all" with scenarios {
  set_time_limit(120s)
  (elapsed, command) = each(
    (25h, "accept 1 ann"),
    (25h, "decline 1 ann"),
    (25h, "assign 1 bob"),
    (25h, "move 1 2027-01-08 10:00-11:00"),
    (25h, "cancel 1"),
    (31h, "expire"),
    (31h, "accept 1 bob"),
  )

  // If bob's offer is held up until he has accepted it, he is rightly sent just the booking.
  overtaken: List<Text> = if command == "accept 1 bob" {
    ["village/outbox/bob/00000003-ride-1-offer.txt"]
  } else {
    []
  }

  // A run after a fault comes a little later. With this answer time, any new offer lasts until the
  // pickup, so its deadline is the same in every run.
  with_scheme("--answer-time 30h", () => {
    enter_drivers()
    _ = output_of(request("Jago", "2027-01-08 14:00-15:00"))
    move_clock(elapsed)
    check_all_or_nothing(command, reads: ["sheet 2027-01-08"], ignored_files: overtaken)
  })
}

test "whatever fails, what's entered and the offers it moves are kept completely or not at all"
    with scenarios {
  set_time_limit(120s)
  (command, shows, asked) = each(
    // These two make an offer.
    (request("Kerra", "2027-01-08 14:30-16:00"), "calls", "ann bob"),
    ("free cat 2027-01-08 09:00-17:00", "driver cat", "cat ann"),
    // These two withdraw ann's offer, and make one to bob.
    ("busy ann 2027-01-08 14:00-15:00", "driver ann", "bob"),
    ("change-driver ann --seats 0", "driver ann", "bob"),
    ("add-driver dan --phone 04 --seats 3", "drivers", "ann"),
    ("miles ann 2027-01-06 12", "drivers", "ann"),
    ("estimate 1 40", "drivers", "ann"),
  )

  // As above, every offer lasts until its pickup. Only cat has the room for ride 2.
  with_scheme("--answer-time 100h", () => {
    enter_drivers()
    _ = output_of("add-driver cat --phone 03 --seats 3 --wheelchairs 1")
    _ = output_of(request("Jago", "2027-01-08 14:00-15:00"))
    _ = output_of(request("Lowen", "2027-01-08 10:00-11:00", "--wheelchairs 1"))
    check_all_or_nothing(command, reads: ["sheet 2027-01-08", shows])

    offers =
      output_of("sheet 2027-01-08").lines().filter_map(line => line.cut_text("offered to ").1)
    expect offers.map(offer => offer.cut(' ').0).join(" ") == asked
  })
}

// Ann has driven ride 1.
fn with_driven_ride(scene: fn()) {
  with_open_offer(() => {
    _ = output_of("accept 1 ann")
    move_clock_to("2027-01-08T15:00:00Z")
    scene()
  })
}

test "whatever fails, real miles are kept completely or not at all" with scenarios {
  with_driven_ride(() => check_all_or_nothing("drove 1 22", reads: [january_statement]))
}

test "real miles that race with another command are entered before it or after" with scenarios {
  rival = each("drove 1 30", "cancel 1 --not-driven", january_statement)
  with_driven_ride(() => check_concurrent("drove 1 22", rival, reads: [january_statement]))
}

const morning_ride = request("Jago", "2027-01-08 10:00-11:00", "--miles 40")
const afternoon_ride = request("Kerra", "2027-01-08 14:00-15:00", "--miles 40")

test "two rides that are entered at once are offered as if in turn" with scenarios {
  with_scheme(() => {
    enter_drivers()
    check_concurrent(morning_ride, afternoon_ride, reads: ["sheet 2027-01-08"])
  })
}

test "two rides that are entered at once go to different drivers" with scenarios {
  with_scheme(() => {
    enter_drivers()
    racers = [morning_ride, afternoon_ride].map(words => start_command(words))
    expect racers.map(racer => racer.wait_for_exit(1m)) == [0, 0]
    expect listed_mileage() == "40 40"
  })
}

test "whatever fails, a scheme is set up completely or not at all" with scenarios {
  folder = each("village", "new/inner/village")
  on_empty_machine(() => check_all_or_nothing("--dir {folder} init", reads: [
    "--dir {folder} drivers",
  ]))
}

test "of two commands that set up a scheme at once, only one does" with scenarios {
  on_empty_machine(() => check_concurrent("init --answer-time 1h", "init --answer-time 2h"))
}

test "a command that races with setting up finds a whole scheme or none" with scenarios {
  (first, second) = each(
    ("init", "add-driver ann --phone 01 --seats 3"),
    ("add-driver ann --phone 01 --seats 3", "init"),
  )
  on_empty_machine(() => check_concurrent(first, second, reads: ["drivers"]))
}
