// These tests run the real main on a simulated machine.
import io
import time
import server/scenarios {
  CommandResult, check_all_or_nothing, check_concurrent, main_host, move_clock, read_file,
  run_command, start_command, write_file,
}

pub fn on_empty_machine(scene: fn()) {
  scenarios.run(main, autostart: false, settings: ["RIDES_DIR=village"], scene)
}

// The scene begins at 08:00 on Wednesday 2027-01-06.
pub fn with_scheme(options: Str = "", scene: fn()) {
  on_empty_machine(() => {
    move_clock_to("2027-01-06T08:00:00Z")
    _ = output_of("init {options}")
    scene()
  })
}

const scheme_file = "village/scheme.json"

// The scene begins at the same time, with those contents in the scheme's file.
pub fn with_saved_scheme(contents: [u8], scene: fn()) {
  with_scheme(() => {
    write_file(scheme_file, contents)
    scene()
  })
}

pub fn enter_drivers() {
  _ = output_of("add-driver ann --phone 01 --seats 3")
  _ = output_of("add-driver bob --phone 02 --seats 3")
  _ = output_of("free ann 2027-01-08 09:00-17:00")
  _ = output_of("free bob 2027-01-08 09:00-17:00")
}

// Ride 1 is on offer to ann until 12:00, and bob is next in line.
pub fn with_open_offer(scene: fn()) {
  with_scheme(() => {
    enter_drivers()
    expect output_of(request("Jago", "2027-01-08 14:00-15:00"))
      == "Ride 1, Fri 2027-01-08 14:00-15:00: offered to ann until Wed 2027-01-06 12:00\n"
    scene()
  })
}

// `move_clock` drops any fraction of a millisecond, which would leave the clock just short.
pub fn move_clock_to(moment: Str) {
  move_clock((time.parse(moment) else panic("it's a valid time")) - Clock.now() + 1ms)
}

// Runs one command with the clock a year ahead, and then puts the clock right.
pub fn run_with_wrong_clock(arguments: Str) {
  move_clock(24h * 365)
  _ = output_of(arguments)
  move_clock(24h * -365)
}

// Runs a command that has to succeed.
pub fn output_of(arguments: Str) -> Text {
  ran = run_command(arguments)
  expect (ran.exit_code, ran.stderr) == (0, "")
  ran.stdout
}

pub fn expect_refusal(arguments: Str, message: Str) {
  expect run_command(arguments) == CommandResult { exit_code: 1, stderr: "rides: {message}\n" }
}

pub fn expect_bad_usage(arguments: Str, words: Str) {
  ran = run_command(arguments)
  expect ran.exit_code == 2 and ran.stderr.contains(words)
}

pub fn expect_no_change(scene: fn()) {
  before = (saved_scheme(), outbox("ann"), outbox("bob"))
  scene()
  expect (saved_scheme(), outbox("ann"), outbox("bob")) == before
}

pub fn request(passenger: Str, date_and_hours: Str, options: Str = "") -> Text {
  "request {date_and_hours} --passenger {passenger} --phone 07 --from Zennor --to Truro {options}"
}

pub const january_statement = "statement 2027-01-01 2027-01-31"

fn saved_scheme() -> Text? { read_file(scheme_file) }

// Returns the last column of the list of drivers.
pub fn listed_mileage() -> Text {
  output_of("drivers").lines()[1..].filter_map(line => line.words().last()).join(" ")
}

pub fn outbox(driver: Str) -> List<Text> {
  main_host().run_function(() => {
    io.list_names("village/outbox/{driver}") catch io.Error { reason: :missing, .. } { [] }
  })
}

pub fn letter_to(driver: Str, name: Str) -> Text {
  read_file("village/outbox/{driver}/{name}.txt") else panic("that letter was written")
}

test "a damaged state is reported and left alone" with scenarios {
  with_saved_scheme(`{"answer_ti`, () => {
    ran = run_command("add-driver ann --phone 01 --seats 3")
    expect ran.exit_code == 3 and ran.stderr.contains("scheme.json is damaged")
    expect saved_scheme() == `{"answer_ti`
  })
}

// A scheme as the first version saved it, with every kind of status and message. Don't bring it up
// to date: villages still have files like it.
const sample_bytes: [u8] = embed "samples/scheme.json"

fn sample_scheme() -> Str { sample_bytes.utf8() else panic("the sample is text") }

test "a scheme that the first version saved is still read" with scenarios {
  with_saved_scheme(sample_scheme(), () => {
    expect output_of("sheet 2027-01-05").contains("ann (01)")
    expect output_of("sheet 2027-01-08") == """
      Day sheet for Friday 2027-01-08
      Ride  Time         Passenger    Journey        Needs                 Driver
      2     10:00-11:00  Kerra (072)  Paul to Hayle  1 seat, 1 wheelchair  bob (02)
      3     14:00-15:00  Lowen (073)  Paul to Truro  1 seat                offered to ann until Wed 2027-01-06 12:00
      4     16:00-17:00  Mabyn (074)  Paul to Truro  2 seats               NO DRIVER
      5     18:00-19:00  Nance (075)  Paul to Truro  1 seat                cancelled

      """
    expect output_of("driver ann") == """
      ann, 01, 3 seats
      Drove 12 miles on 2027-01-05
      Free Fri 2027-01-08 09:00-12:00
      Free Fri 2027-01-08 13:00-17:00

      """

    // The offer hadn't been written, so its time starts afresh, in a new message.
    expect outbox("ann") == [
      "00000018-ride-4-expired.txt", "00000019-ride-5-withdrawn.txt", "00000021-ride-3-offer.txt",
    ]
    expect outbox("bob") == [
      "00000015-ride-2-booked.txt", "00000016-ride-3-declined.txt", "00000020-ride-5-cancelled.txt",
    ]
  })
}

test "of all the kinds of letter, only a booking names a passenger" with scenarios {
  with_saved_scheme(sample_scheme(), () => {
    _ = output_of("expire")

    // Passengers' numbers are 071 to 075.
    secrets = ["Jago", "Kerra", "Lowen", "Mabyn", "Nance", "07"]
    expect outbox("ann").size + outbox("bob").size == 6
    for driver in ["ann", "bob"] {
      for name in outbox(driver) {
        letter = read_file("village/outbox/{driver}/{name}") else panic("it was just listed")
        told = secrets.filter(secret => letter.contains(secret))
        if name == "00000015-ride-2-booked.txt" {
          expect told == ["Kerra", "07"] and letter.contains("(072)")
        } else {
          expect told.is_empty()
        }
      }
    }
  })
}

// Each row changes one piece of the sample.
table Damage          | good: Str             | bad: Str              | complaint: Str {
  unordered_hours     | "08T13:00"            | "08T08:00"            | "out of order, or touch"
  touching_hours      | "08T13:00"            | "08T12:00"            | "out of order, or touch"
  no_answer_time      | "14400"               | "0"                   | "under a second"
  no_room             | `{"booked": "bob"}`   | `{"booked": "ann"}`   | "doesn't have room"
  offer_when_busy     | "08T13:00"            | "08T14:30"            | "outside its driver's free hours"
  two_rides_at_once   | "05T11:00"            | "08T14:30"            | "two rides at once"
  unknown_past_driver | `{"over": "ann"}`     | `{"over": "zed"}`     | "past ride's driver is unknown"
  unknown_reader      | `15, "driver": "bob"` | `15, "driver": "zed"` | "unknown ride or driver"
  unknown_ride        | `"ride": 1,`          | `"ride": 5,`          | "unknown ride or driver"
  unknown_both        | `"bob", "ride": 1,`   | `"zed", "ride": 77,`  | "unknown ride or driver"
  others_booking      | `15, "driver": "bob"` | `15, "driver": "ann"` | "isn't so"
  others_offer        | `17, "driver": "ann"` | `17, "driver": "bob"` | "isn't so"
  false_cancelling    | `"news": "booked"`    | `"news": "cancelled"` | "isn't so"
  repeated_number     | `"number": 16`        | `"number": 15`        | "wrongly numbered"
  number_to_come      | `"last_number": 20`   | `"last_number": 19`   | "wrongly numbered"
}

fn expect_damage(good: Str, bad: Str, complaint: Str) {
  expect sample_scheme().count(good) == 1
  damaged = sample_scheme().replace(good, bad)
  with_saved_scheme(damaged, () => {
    ran = run_command("calls")
    expect ran.exit_code == 3 and ran.stderr.contains(complaint)
    expect saved_scheme() == damaged
    expect outbox("ann").is_empty() and outbox("bob").is_empty()
  })
}

test "a saved scheme that breaks a rule is reported and left alone" with scenarios {
  damage = each(Damage.all)
  expect_damage(damage.good, damage.bad, damage.complaint)
}

test "a saved scheme with an offer in busy hours is reported and left alone" with scenarios {
  busy = `"busy": {"spans": [{"start": "2027-01-08T14:30:00Z", "end": "2027-01-08T16:00:00Z"}]}`
  expect_damage(`"phone": "01"`, `"phone": "01", ` + busy, "overlaps its driver's busy hours")
}

test "a saved scheme with real miles on a driverless ride is reported and left alone"
    with scenarios {
  waiting = `"status": "waiting"`
  expect_damage(waiting, `"real_miles": 5, ` + waiting, "real miles, but no driver")
}

test "a saved scheme with no message numbers left is reported and left alone" with scenarios {
  expect_damage(`"last_number": 20`, `"last_number": 9223372036854775807`, "last_number")
}

test "whatever a saved number is, a command works or reports damage" with scenarios {
  sample = sample_scheme()
  var starts = List<Int>()
  for at in 0..sample.size {
    if sample[at].is_digit() and sample[..at].ends_with(": ") { starts.push(at) }
  }

  start = each(starts)
  end = sample.skip(start, ascii_set("0123456789"))
  number = each(-1, 0, 255, 1_000_000_000_000, Int.max_value() - 1, Int.max_value())
  edited = "{sample[..start]}{number}{sample[end..]}"
  with_saved_scheme(edited, () => {
    // This makes one message as it catches up, and then another.
    ran = run_command("cancel 2")
    if ran.stderr.contains("scheme.json is damaged") {
      expect ran.exit_code == 3 and saved_scheme() == edited
    } else {
      expect (ran.exit_code, ran.stdout) == (0, "Ride 2, Fri 2027-01-08 10:00-11:00: cancelled\n")
      _ = output_of("calls")
    }
  })
}

// One command of each kind that can move ride 1 or its drivers.
table Rival   | arguments: Str {
  accept_ann  | "accept 1 ann"
  accept_bob  | "accept 1 bob"
  decline     | "decline 1 ann"
  expire      | "expire"
  assign      | "assign 1 bob"
  move        | "move 1 2027-01-08 15:00-16:00"
  cancel      | "cancel 1"
  estimate    | "estimate 1 40"
  busy        | "busy ann 2027-01-08 14:00-15:00"
  overlapping | "request 2027-01-08 14:30-16:00 --passenger Kerra --phone 07 --from Paul --to Truro"
}

test "two commands at once act as if one ran after the other" (
  first: Rival,
  second: Rival,
  is_overdue: Bool,
) with scenarios {
  set_time_limit(120s)
  with_open_offer(() => {
    if is_overdue { move_clock(4h) }
    check_concurrent(first.arguments, second.arguments, reads: ["sheet 2027-01-08", "drivers"])
  })
}

test "an acceptance that waits for the lock until after its deadline is too late" with scenarios {
  with_open_offer(() => {
    move_clock(4h - 3s)
    racers = main_host().run_function(() => {
      _lock = io.lock("village/")
      started = ["accept 1 ann", "expire", "accept 1 bob"].map(words => start_command(words))
      scenarios.wait(5s)
      started
    })

    expect racers.map(racer => racer.wait_for_exit(1m)) == [1, 0, 0]
    expect outbox("ann")[1..] == ["00000002-ride-1-expired.txt"]
    expect output_of("sheet 2027-01-08").contains("bob (02)")
  })
}

test "a command that's held up says what it's waiting for, and goes on waiting" with scenarios {
  with_scheme(() => {
    sheet = main_host().run_function(() => {
      _lock = io.lock("village/")
      started = start_command("sheet")
      scenarios.wait(1m)
      started
    })

    expect sheet.wait_for_exit(1m) == 0
    expect sheet.stderr().contains("waiting") and sheet.stderr().contains("village")
  })
}

test "whatever fails, a change and its messages happen completely or not at all" with scenarios {
  set_time_limit(120s)
  (elapsed, command) = each(
    (25h, "accept 1 ann"),
    (25h, "decline 1 ann"),
    (25h, "assign 1 bob"),
    (25h, "move 1 2027-01-08 10:00-11:00"),
    (25h, "cancel 1"),
    (31h, "expire"),
    (31h, "accept 1 bob"),
  )

  // If bob's offer is held up until he has accepted it, he is rightly sent just the booking.
  overtaken: List<Text> = if command == "accept 1 bob" {
    ["village/outbox/bob/00000003-ride-1-offer.txt"]
  } else {
    []
  }

  // A run after a fault comes a little later. With this answer time, any new offer lasts until the
  // pickup, so its deadline is the same in every run.
  with_scheme("--answer-time 30h", () => {
    enter_drivers()
    _ = output_of(request("Jago", "2027-01-08 14:00-15:00"))
    move_clock(elapsed)
    check_all_or_nothing(command, reads: ["sheet 2027-01-08"], ignored_files: overtaken)
  })
}

test "whatever fails, what's entered and the offers it moves are kept completely or not at all"
    with scenarios {
  set_time_limit(120s)
  (command, shows, asked) = each(
    // These two make an offer.
    (request("Kerra", "2027-01-08 14:30-16:00"), "calls", "ann bob"),
    ("free cat 2027-01-08 09:00-17:00", "driver cat", "cat ann"),
    // These two withdraw ann's offer, and make one to bob.
    ("busy ann 2027-01-08 14:00-15:00", "driver ann", "bob"),
    ("change-driver ann --seats 0", "driver ann", "bob"),
    ("add-driver dan --phone 04 --seats 3", "drivers", "ann"),
    ("miles ann 2027-01-06 12", "drivers", "ann"),
    ("estimate 1 40", "drivers", "ann"),
  )

  // As above, every offer lasts until its pickup. Only cat has the room for ride 2.
  with_scheme("--answer-time 100h", () => {
    enter_drivers()
    _ = output_of("add-driver cat --phone 03 --seats 3 --wheelchairs 1")
    _ = output_of(request("Jago", "2027-01-08 14:00-15:00"))
    _ = output_of(request("Lowen", "2027-01-08 10:00-11:00", "--wheelchairs 1"))
    check_all_or_nothing(command, reads: ["sheet 2027-01-08", shows])

    offers =
      output_of("sheet 2027-01-08").lines().filter_map(line => line.cut_text("offered to ").1)
    expect offers.map(offer => offer.cut(' ').0).join(" ") == asked
  })
}
