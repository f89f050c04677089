// These tests run the real main on a simulated machine.
import io
import time
import server/scenarios {
  CommandResult, check_all_or_nothing, check_concurrent, main_host, move_clock, read_file,
  remove_file, run_command, start_command, write_file,
}

pub fn on_empty_machine(scene: fn()) {
  scenarios.run(main, autostart: false, settings: ["RIDES_DIR=village"], scene)
}

// The scene begins at 08:00 on Wednesday 2027-01-06.
pub fn with_scheme(options: Str = "", scene: fn()) {
  on_empty_machine(() => {
    move_clock_to("2027-01-06T08:00:00Z")
    _ = output_of("init {options}")
    scene()
  })
}

const scheme_file = "village/scheme.json"

// The scene begins at the same time, with those contents in the scheme's file.
pub fn with_saved_scheme(contents: [u8], scene: fn()) {
  with_scheme(() => {
    write_file(scheme_file, contents)
    scene()
  })
}

pub fn enter_drivers() {
  _ = output_of("add-driver ann --phone 01 --seats 3")
  _ = output_of("add-driver bob --phone 02 --seats 3")
  _ = output_of("free ann 2027-01-08 09:00-17:00")
  _ = output_of("free bob 2027-01-08 09:00-17:00")
}

// Ride 1 is on offer to ann until 12:00, and bob is next in line.
pub fn with_open_offer(scene: fn()) {
  with_scheme(() => {
    enter_drivers()
    expect output_of(request("Jago", "2027-01-08 14:00-15:00"))
      == "Ride 1, Fri 2027-01-08 14:00-15:00: offered to ann until Wed 2027-01-06 12:00\n"
    scene()
  })
}

// `move_clock` drops any fraction of a millisecond, which would leave the clock just short.
pub fn move_clock_to(moment: Str) {
  move_clock((time.parse(moment) else panic("it's a valid time")) - Clock.now() + 1ms)
}

// Runs one command with the clock a year ahead, and then puts the clock right.
pub fn run_with_wrong_clock(arguments: Str) {
  move_clock(24h * 365)
  _ = output_of(arguments)
  move_clock(24h * -365)
}

// Runs a command that has to succeed.
pub fn output_of(arguments: Str) -> Text {
  ran = run_command(arguments)
  expect (ran.exit_code, ran.stderr) == (0, "")
  ran.stdout
}

pub fn expect_refusal(arguments: Str, message: Str) {
  expect run_command(arguments) == CommandResult { exit_code: 1, stderr: "rides: {message}\n" }
}

pub fn expect_bad_usage(arguments: Str, words: Str) {
  ran = run_command(arguments)
  expect ran.exit_code == 2 and ran.stderr.contains(words)
}

pub fn expect_no_change(scene: fn()) {
  before = (saved_scheme(), outbox("ann"), outbox("bob"))
  scene()
  expect (saved_scheme(), outbox("ann"), outbox("bob")) == before
}

pub fn request(passenger: Str, date_and_hours: Str, options: Str = "") -> Text {
  "request {date_and_hours} --passenger {passenger} --phone 07 --from Zennor --to Truro {options}"
}

pub const january_statement = "statement 2027-01-01 2027-01-31"

fn saved_scheme() -> Text? { read_file(scheme_file) }

// Returns the last column of the list of drivers.
pub fn listed_mileage() -> Text {
  output_of("drivers").lines()[1..].filter_map(line => line.words().last()).join(" ")
}

pub fn outbox(driver: Str) -> List<Text> {
  main_host().run_function(() => {
    io.list_names("village/outbox/{driver}") catch io.Error { reason: :missing, .. } { [] }
  })
}

pub fn letter_to(driver: Str, name: Str) -> Text {
  read_file("village/outbox/{driver}/{name}.txt") else panic("that letter was written")
}

test "a damaged state is reported and left alone" with scenarios {
  with_saved_scheme(`{"answer_ti`, () => {
    ran = run_command("add-driver ann --phone 01 --seats 3")
    expect ran.exit_code == 3 and ran.stderr.contains("scheme.json is damaged")
    expect saved_scheme() == `{"answer_ti`
  })
}

test "any command moves an overdue offer on, even one that is refused" with scenarios {
  command = each("expire", "drivers", "sheet", "driver nobody")
  with_open_offer(() => {
    move_clock(5h)
    _ = run_command(command)
    move_clock(1h)
    expect output_of("sheet 2027-01-08").contains("offered to bob until Wed 2027-01-06 17:00")
  })
}

test "a late answer doesn't disturb the next driver" with scenarios {
  with_open_offer(() => {
    move_clock(4h)
    expect_refusal("accept 1 ann", "too late: the offer of ride 1 to ann has run out")
    expect output_of("decline 1 ann").contains("offered to bob")
    expect output_of("accept 1 bob") == "Ride 1, Fri 2027-01-08 14:00-15:00: booked with bob (02)\n"
    expect_refusal("accept 1 ann", "ride 1 isn't on offer to ann")
    expect_refusal("accept 2 ann", "there is no ride 2")
    expect_bad_usage("accept 0 ann", "RIDE")
  })
}

test "a ride that is refused or given back goes to the next driver at once" with scenarios {
  accepts_first = each(false, true)
  with_open_offer(() => {
    if accepts_first { _ = output_of("accept 1 ann") }
    expect_refusal("decline 1 bob", "ride 1 isn't on offer to bob")
    expect output_of("decline 1 ann").contains("offered to bob until Wed 2027-01-06 12:00")
    expect output_of("decline 1 bob").contains("NO DRIVER")
  })
}

test "each driver's outbox tells them what happened, once" with scenarios {
  with_open_offer(() => {
    expect read_file("village/outbox/ann/00000001-ride-1-offer.txt") == """
      Driver: ann (01)

      Can you drive ride 1? Please answer by Wed 2027-01-06 12:00.

      When: Fri 2027-01-08 14:00-15:00
      From: Zennor
      To: Truro
      Needs: 1 seat

      """
    remove_file("village/outbox/ann/00000001-ride-1-offer.txt")
    move_clock(4h)
    _ = output_of("accept 1 bob")
    _ = output_of("accept 1 bob")
    expect outbox("ann") == ["00000002-ride-1-expired.txt"]
    expect outbox("bob") == ["00000003-ride-1-offer.txt", "00000004-ride-1-booked.txt"]
    expect read_file("village/outbox/bob/00000004-ride-1-booked.txt") is some(letter)
      and letter.contains("Jago (07)")
  })
}

// A scheme as the first version saved it, with every kind of status and message. Don't bring it up
// to date: villages still have files like it.
const sample_bytes: [u8] = embed "samples/scheme.json"

fn sample_scheme() -> Str { sample_bytes.utf8() else panic("the sample is text") }

test "a scheme that the first version saved is still read" with scenarios {
  with_saved_scheme(sample_scheme(), () => {
    expect output_of("sheet 2027-01-05").contains("ann (01)")
    expect output_of("sheet 2027-01-08") == """
      Day sheet for Friday 2027-01-08
      Ride  Time         Passenger    Journey        Needs                 Driver
      2     10:00-11:00  Kerra (072)  Paul to Hayle  1 seat, 1 wheelchair  bob (02)
      3     14:00-15:00  Lowen (073)  Paul to Truro  1 seat                offered to ann until Wed 2027-01-06 12:00
      4     16:00-17:00  Mabyn (074)  Paul to Truro  2 seats               NO DRIVER
      5     18:00-19:00  Nance (075)  Paul to Truro  1 seat                cancelled

      """
    expect output_of("driver ann") == """
      ann, 01, 3 seats
      Drove 12 miles on 2027-01-05
      Free Fri 2027-01-08 09:00-12:00
      Free Fri 2027-01-08 13:00-17:00

      """

    // The offer hadn't been written, so its time starts afresh, in a new message.
    expect outbox("ann") == [
      "00000018-ride-4-expired.txt", "00000019-ride-5-withdrawn.txt", "00000021-ride-3-offer.txt",
    ]
    expect outbox("bob") == [
      "00000015-ride-2-booked.txt", "00000016-ride-3-declined.txt", "00000020-ride-5-cancelled.txt",
    ]
  })
}

test "of all the kinds of letter, only a booking names a passenger" with scenarios {
  with_saved_scheme(sample_scheme(), () => {
    _ = output_of("expire")

    // Passengers' numbers are 071 to 075.
    secrets = ["Jago", "Kerra", "Lowen", "Mabyn", "Nance", "07"]
    expect outbox("ann").size + outbox("bob").size == 6
    for driver in ["ann", "bob"] {
      for name in outbox(driver) {
        letter = read_file("village/outbox/{driver}/{name}") else panic("it was just listed")
        told = secrets.filter(secret => letter.contains(secret))
        if name == "00000015-ride-2-booked.txt" {
          expect told == ["Kerra", "07"] and letter.contains("(072)")
        } else {
          expect told.is_empty()
        }
      }
    }
  })
}

// Each row changes one piece of the sample.
table Damage          | good: Str             | bad: Str              | complaint: Str {
  unordered_hours     | "08T13:00"            | "08T08:00"            | "out of order, or touch"
  touching_hours      | "08T13:00"            | "08T12:00"            | "out of order, or touch"
  no_answer_time      | "14400"               | "0"                   | "under a second"
  no_room             | `{"booked": "bob"}`   | `{"booked": "ann"}`   | "doesn't have room"
  offer_when_busy     | "08T13:00"            | "08T14:30"            | "outside its driver's free hours"
  two_rides_at_once   | "05T11:00"            | "08T14:30"            | "two rides at once"
  unknown_past_driver | `{"over": "ann"}`     | `{"over": "zed"}`     | "past ride's driver is unknown"
  unknown_reader      | `15, "driver": "bob"` | `15, "driver": "zed"` | "unknown ride or driver"
  unknown_ride        | `"ride": 1,`          | `"ride": 5,`          | "unknown ride or driver"
  unknown_both        | `"bob", "ride": 1,`   | `"zed", "ride": 77,`  | "unknown ride or driver"
  others_booking      | `15, "driver": "bob"` | `15, "driver": "ann"` | "isn't so"
  others_offer        | `17, "driver": "ann"` | `17, "driver": "bob"` | "isn't so"
  false_cancelling    | `"news": "booked"`    | `"news": "cancelled"` | "isn't so"
  repeated_number     | `"number": 16`        | `"number": 15`        | "wrongly numbered"
  number_to_come      | `"last_number": 20`   | `"last_number": 19`   | "wrongly numbered"
}

fn expect_damage(good: Str, bad: Str, complaint: Str) {
  expect sample_scheme().count(good) == 1
  damaged = sample_scheme().replace(good, bad)
  with_saved_scheme(damaged, () => {
    ran = run_command("calls")
    expect ran.exit_code == 3 and ran.stderr.contains(complaint)
    expect saved_scheme() == damaged
    expect outbox("ann").is_empty() and outbox("bob").is_empty()
  })
}

test "a saved scheme that breaks a rule is reported and left alone" with scenarios {
  damage = each(Damage.all)
  expect_damage(damage.good, damage.bad, damage.complaint)
}

test "a saved scheme with an offer in busy hours is reported and left alone" with scenarios {
  busy = `"busy": {"spans": [{"start": "2027-01-08T14:30:00Z", "end": "2027-01-08T16:00:00Z"}]}`
  expect_damage(`"phone": "01"`, `"phone": "01", ` + busy, "overlaps its driver's busy hours")
}

test "a saved scheme with real miles on a driverless ride is reported and left alone"
    with scenarios {
  waiting = `"status": "waiting"`
  expect_damage(waiting, `"real_miles": 5, ` + waiting, "real miles, but no driver")
}

test "a saved scheme with no message numbers left is reported and left alone" with scenarios {
  expect_damage(`"last_number": 20`, `"last_number": 9223372036854775807`, "last_number")
}

test "whatever a saved number is, a command works or reports damage" with scenarios {
  sample = sample_scheme()
  var starts = List<Int>()
  for at in 0..sample.size {
    if sample[at].is_digit() and sample[..at].ends_with(": ") { starts.push(at) }
  }

  start = each(starts)
  end = sample.skip(start, ascii_set("0123456789"))
  number = each(-1, 0, 255, 1_000_000_000_000, Int.max_value() - 1, Int.max_value())
  edited = "{sample[..start]}{number}{sample[end..]}"
  with_saved_scheme(edited, () => {
    // This makes one message as it catches up, and then another.
    ran = run_command("cancel 2")
    if ran.stderr.contains("scheme.json is damaged") {
      expect ran.exit_code == 3 and saved_scheme() == edited
    } else {
      expect (ran.exit_code, ran.stdout) == (0, "Ride 2, Fri 2027-01-08 10:00-11:00: cancelled\n")
      _ = output_of("calls")
    }
  })
}

test "a broken outbox delays only its own messages" with scenarios {
  with_open_offer(() => {
    write_file("village/outbox/bob", "in the way")
    ran = run_command("decline 1 ann")
    expect ran.exit_code == 4 and ran.stderr.contains("outbox/bob")
    expect outbox("ann").last() == "00000002-ride-1-declined.txt"

    move_clock(9h)
    remove_file("village/outbox/bob")
    expect output_of("sheet 2027-01-08").contains("offered to bob until Wed 2027-01-06 21:00")
    expect outbox("bob") == ["00000004-ride-1-offer.txt"]
  })
}

test "assigning a ride withdraws the offers that stand in its way" with scenarios {
  with_open_offer(() => {
    expect output_of(request("Kerra", "2027-01-08 14:30-16:00")).contains("offered to bob")
    expect output_of("assign 1 bob").contains("booked with bob")
    expect outbox("ann")[1..] == ["00000003-ride-1-withdrawn.txt", "00000006-ride-2-offer.txt"]
    expect outbox("bob")[1..] == ["00000004-ride-2-withdrawn.txt", "00000005-ride-1-booked.txt"]
    expect_refusal("accept 1 ann", "ride 1 isn't on offer to ann")
    expect_refusal("assign 1 ann", "bob is booked for ride 1, and has to decline it first")
    expect_refusal("assign 2 bob", "bob has ride 1 at that time")
  })
}

test "assigning needs room, but not free hours" with scenarios {
  with_open_offer(() => {
    _ = output_of(request("Kerra", "2027-01-09 10:00-11:00", "--wheelchairs 1"))
    expect_refusal("assign 2 bob", "bob's vehicle doesn't have the room that ride 2 needs")
    _ = output_of("change-driver bob --wheelchairs 1")
    expect output_of("assign 2 bob").contains("booked with bob")
  })
}

test "a busy driver isn't asked, but can be assigned, and stays busy" with scenarios {
  with_scheme(() => {
    enter_drivers()
    _ = output_of("busy ann 2027-01-08 14:59-16:00")
    _ = output_of("free ann 2027-01-08 09:00-17:00")
    expect output_of(request("Jago", "2027-01-08 14:00-15:00")).contains("offered to bob")

    page = output_of("driver ann")
    expect page.ends_with("Busy Fri 2027-01-08 14:59-16:00\n")
    expect output_of("assign 1 ann").contains("booked with ann")
    expect_refusal(
      "busy ann 2027-01-07 14:00-15:00 --days 2",
      "ann is booked for ride 1, and has to decline it first",
    )
    expect output_of("driver ann") == page
  })
}

test "a ride that's over can't be given back, or to another driver" with scenarios {
  with_open_offer(() => {
    _ = output_of("accept 1 ann")
    move_clock_to("2027-01-08T15:00:00Z")
    expect_refusal(each("decline 1 ann", "assign 1 bob"), "ride 1 is over")
    expect output_of("sheet").contains("ann (01)")
  })
}

test "a booking is still to come once a wrong clock has been put right" with scenarios {
  with_open_offer(() => {
    _ = output_of("accept 1 ann")
    run_with_wrong_clock("expire")
    expect_refusal(
      each("change-driver ann --seats 0", "busy ann 2027-01-08 14:30-16:00", "assign 1 bob"),
      "ann is booked for ride 1, and has to decline it first",
    )
    expect output_of("assign 1 ann").contains("booked with ann")
    expect output_of("decline 1 ann").contains("offered to bob")
  })
}

test "a driver whose room went under a wrong clock can decline, but can't give up more"
    with scenarios {
  with_scheme(() => {
    enter_drivers()
    for name in ["ann", "bob"] { _ = output_of("change-driver {name} --wheelchairs 2") }
    _ = output_of(request("Kitto", "2027-01-08 14:00-15:00", "--seats 1 --wheelchairs 2"))
    _ = output_of("accept 1 ann")
    run_with_wrong_clock("change-driver ann --wheelchairs 0")

    expect output_of("calls") == "No rides need a phone call.\n"
    _ = output_of("miles ann 2027-01-06 12")
    _ = output_of("free ann 2027-01-09 09:00-17:00")
    _ = output_of("busy ann 2027-01-08 09:00-14:00")
    _ = output_of("change-driver ann --phone 09 --seats 1")
    _ = output_of("change-driver ann --wheelchairs 1")
    for less in ["--seats 0", "--wheelchairs 0"] {
      expect_refusal(
        "change-driver ann {less}",
        "ann is booked for ride 1, and has to decline it first",
      )
    }

    expect output_of("decline 1 ann").contains("offered to bob")
  })
}

test "an offer that ran out under a wrong clock stays run out" with scenarios {
  with_open_offer(() => {
    run_with_wrong_clock("expire")
    expect_refusal("accept 1 ann", "too late: the offer of ride 1 to ann has run out")
    expect output_of("sheet 2027-01-08").contains("offered to bob")
  })
}

test "cancelling tells the driver, and frees their time and the journey" with scenarios {
  accepts_first = each(false, true)
  with_open_offer(() => {
    if accepts_first { _ = output_of("accept 1 ann") }
    expect output_of("cancel 1") == "Ride 1, Fri 2027-01-08 14:00-15:00: cancelled\n"
    expect outbox("ann").last() is some(name) and name.ends_with("ride-1-cancelled.txt")
    expect_refusal("accept 1 ann", "ride 1 is cancelled")
    expect_refusal("assign 1 bob", "ride 1 is cancelled")
    expect output_of(request("Jago", "2027-01-08 14:30-15:30")).contains("offered to ann")
  })
}

test "a ride that's over is only cancelled if it wasn't driven" with scenarios {
  with_open_offer(() => {
    _ = output_of("accept 1 ann")
    move_clock_to("2027-01-08T15:00:00Z")
    expect_refusal("cancel 1", "ride 1 is over: if it wasn't driven, cancel it with --not-driven")
    expect output_of("sheet").contains("ann (01)")
    expect outbox("ann").last() == "00000002-ride-1-booked.txt"

    expect output_of("cancel 1 --not-driven") == "Ride 1, Fri 2027-01-08 14:00-15:00: cancelled\n"
    expect outbox("ann").last() == "00000003-ride-1-cancelled.txt"
  })
}

test "--not-driven makes no difference to a ride that's coming, under way or missed"
    with scenarios {
  option = each("", "--not-driven")
  (is_booked, time_of_day) = each((true, "09:00"), (true, "14:59"), (false, "15:00"))
  with_open_offer(() => {
    if is_booked { _ = output_of("accept 1 ann") }
    run_with_wrong_clock("expire")
    move_clock_to("2027-01-08T{time_of_day}:00Z")
    expect output_of("cancel 1 {option}") == "Ride 1, Fri 2027-01-08 14:00-15:00: cancelled\n"
  })
}

// A scheme as it was saved by a command that ran with the clock past 2040.
const wrong_clock_bytes: [u8] = embed "samples/wrong-clock.json"

test "of two archived rides, only the past one is over" with scenarios {
  with_saved_scheme(wrong_clock_bytes, () => {
    expect_refusal(
      "change-driver ann --wheelchairs 0",
      "ann is booked for ride 1, and has to decline it first",
    )
    expect output_of("decline 1 ann")
      == "Ride 1, Tue 2040-02-14 10:00-11:00: offered to bob until Tue 2040-02-14 10:00\n"
    expect_refusal("cancel 2", "ride 2 is over: if it wasn't driven, cancel it with --not-driven")
    expect output_of("cancel 2 --not-driven") == "Ride 2, Tue 2026-02-10 10:00-11:00: cancelled\n"
  })
}

test "a ride with nobody left to ask is on the call list until a driver is free" with scenarios {
  with_open_offer(() => {
    expect output_of("calls") == "No rides need a phone call.\n"
    _ = output_of("add-driver cat --phone 03 --seats 3")
    _ = output_of("add-driver dan --phone 04 --seats 0")
    _ = output_of("miles bob 2027-01-06 10")
    _ = output_of("decline 1 ann")
    move_clock(4h)
    expect output_of("calls") == """
      Ride 1, Fri 2027-01-08 14:00-15:00: Jago (07)
        Zennor to Truro, 1 seat
        No driver is left to offer it to.
        Try cat (03): not listed as free
        Try bob (02): didn't answer

      """
    _ = output_of("free cat 2027-01-08 14:00-15:00")
    expect output_of("calls") == "No rides need a phone call.\n"
  })
}

test "an urgent ride is on the call list, and a missed one stays until it's cancelled"
    with scenarios {
  with_open_offer(() => {
    move_clock(29h)
    expect output_of("calls") == "No rides need a phone call.\n"
    move_clock(1h)
    expect output_of("calls").contains("The pickup is soon, and bob hasn't answered yet.")
    move_clock(1000h)
    expect output_of("calls").contains("MISSED")
    _ = output_of("cancel 1")
    expect output_of("calls") == "No rides need a phone call.\n"
  })
}

test "a ride that's given back on the way isn't said to have had no driver" with scenarios {
  with_open_offer(() => {
    _ = output_of("accept 1 ann")
    move_clock_to("2027-01-08T14:30:00Z")
    _ = output_of("decline 1 ann")
    calls = output_of("calls")
    expect calls.contains("Ring the passenger") and not calls.contains("had no driver")
  })
}

test "messages that can't be written are on the call list" with scenarios {
  with_open_offer(() => {
    write_file("village/outbox/bob", "in the way")
    _ = run_command("decline 1 ann")
    expect run_command("calls").stdout.contains("The offer couldn't be written to bob's outbox.")
    _ = run_command("cancel 1")
    expect run_command("calls").stdout == """
      Tell bob (02), whose outbox can't be written:
        Ride 1 is cancelled. Please don't drive it.
        When: Fri 2027-01-08 14:00-15:00

      """
  })
}

// One command of each kind that can move ride 1 or its drivers.
table Rival   | arguments: Str {
  accept_ann  | "accept 1 ann"
  accept_bob  | "accept 1 bob"
  decline     | "decline 1 ann"
  expire      | "expire"
  assign      | "assign 1 bob"
  move        | "move 1 2027-01-08 15:00-16:00"
  cancel      | "cancel 1"
  estimate    | "estimate 1 40"
  busy        | "busy ann 2027-01-08 14:00-15:00"
  overlapping | "request 2027-01-08 14:30-16:00 --passenger Kerra --phone 07 --from Paul --to Truro"
}

test "two commands at once act as if one ran after the other" (
  first: Rival,
  second: Rival,
  is_overdue: Bool,
) with scenarios {
  set_time_limit(120s)
  with_open_offer(() => {
    if is_overdue { move_clock(4h) }
    check_concurrent(first.arguments, second.arguments, reads: ["sheet 2027-01-08", "drivers"])
  })
}

test "an acceptance that waits for the lock until after its deadline is too late" with scenarios {
  with_open_offer(() => {
    move_clock(4h - 3s)
    racers = main_host().run_function(() => {
      _lock = io.lock("village/")
      started = ["accept 1 ann", "expire", "accept 1 bob"].map(words => start_command(words))
      scenarios.wait(5s)
      started
    })

    expect racers.map(racer => racer.wait_for_exit(1m)) == [1, 0, 0]
    expect outbox("ann")[1..] == ["00000002-ride-1-expired.txt"]
    expect output_of("sheet 2027-01-08").contains("bob (02)")
  })
}

test "a command that's held up says what it's waiting for, and goes on waiting" with scenarios {
  with_scheme(() => {
    sheet = main_host().run_function(() => {
      _lock = io.lock("village/")
      started = start_command("sheet")
      scenarios.wait(1m)
      started
    })

    expect sheet.wait_for_exit(1m) == 0
    expect sheet.stderr().contains("waiting") and sheet.stderr().contains("village")
  })
}

test "whatever fails, a change and its messages happen completely or not at all" with scenarios {
  set_time_limit(120s)
  (elapsed, command) = each(
    (25h, "accept 1 ann"),
    (25h, "decline 1 ann"),
    (25h, "assign 1 bob"),
    (25h, "move 1 2027-01-08 10:00-11:00"),
    (25h, "cancel 1"),
    (31h, "expire"),
    (31h, "accept 1 bob"),
  )

  // If bob's offer is held up until he has accepted it, he is rightly sent just the booking.
  overtaken: List<Text> = if command == "accept 1 bob" {
    ["village/outbox/bob/00000003-ride-1-offer.txt"]
  } else {
    []
  }

  // A run after a fault comes a little later. With this answer time, any new offer lasts until the
  // pickup, so its deadline is the same in every run.
  with_scheme("--answer-time 30h", () => {
    enter_drivers()
    _ = output_of(request("Jago", "2027-01-08 14:00-15:00"))
    move_clock(elapsed)
    check_all_or_nothing(command, reads: ["sheet 2027-01-08"], ignored_files: overtaken)
  })
}

test "whatever fails, what's entered and the offers it moves are kept completely or not at all"
    with scenarios {
  set_time_limit(120s)
  (command, shows, asked) = each(
    // These two make an offer.
    (request("Kerra", "2027-01-08 14:30-16:00"), "calls", "ann bob"),
    ("free cat 2027-01-08 09:00-17:00", "driver cat", "cat ann"),
    // These two withdraw ann's offer, and make one to bob.
    ("busy ann 2027-01-08 14:00-15:00", "driver ann", "bob"),
    ("change-driver ann --seats 0", "driver ann", "bob"),
    ("add-driver dan --phone 04 --seats 3", "drivers", "ann"),
    ("miles ann 2027-01-06 12", "drivers", "ann"),
    ("estimate 1 40", "drivers", "ann"),
  )

  // As above, every offer lasts until its pickup. Only cat has the room for ride 2.
  with_scheme("--answer-time 100h", () => {
    enter_drivers()
    _ = output_of("add-driver cat --phone 03 --seats 3 --wheelchairs 1")
    _ = output_of(request("Jago", "2027-01-08 14:00-15:00"))
    _ = output_of(request("Lowen", "2027-01-08 10:00-11:00", "--wheelchairs 1"))
    check_all_or_nothing(command, reads: ["sheet 2027-01-08", shows])

    offers =
      output_of("sheet 2027-01-08").lines().filter_map(line => line.cut_text("offered to ").1)
    expect offers.map(offer => offer.cut(' ').0).join(" ") == asked
  })
}
