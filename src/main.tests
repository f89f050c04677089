// Helpers for the tests in end_to_end/, which run the real main on a simulated machine.
import io
import time
import server/scenarios { CommandResult, main_host, move_clock, read_file, run_command, write_file }

pub fn on_empty_machine(scene: fn()) {
  scenarios.run(main, autostart: false, settings: ["RIDES_DIR=village"], scene)
}

// The scene begins at 08:00 on Wednesday 2027-01-06.
pub fn with_scheme(options: Str = "", scene: fn()) {
  on_empty_machine(() => {
    move_clock_to("2027-01-06T08:00:00Z")
    _ = output_of("init {options}")
    scene()
  })
}

const scheme_file = "village/scheme.json"

// The scene begins at the same time, with those contents in the scheme's file.
pub fn with_saved_scheme(contents: [u8], scene: fn()) {
  with_scheme(() => {
    write_file(scheme_file, contents)
    scene()
  })
}

pub fn enter_drivers() {
  _ = output_of("add-driver ann --phone 01 --seats 3")
  _ = output_of("add-driver bob --phone 02 --seats 3")
  _ = output_of("free ann 2027-01-08 09:00-17:00")
  _ = output_of("free bob 2027-01-08 09:00-17:00")
}

// Ride 1 is on offer to ann until 12:00, and bob is next in line.
pub fn with_open_offer(scene: fn()) {
  with_scheme(() => {
    enter_drivers()
    expect output_of(request("Jago", "2027-01-08 14:00-15:00"))
      == "Ride 1, Fri 2027-01-08 14:00-15:00: offered to ann until Wed 2027-01-06 12:00\n"
    scene()
  })
}

// `move_clock` drops any fraction of a millisecond, which would leave the clock just short.
pub fn move_clock_to(moment: Str) {
  move_clock((time.parse(moment) else panic("it's a valid time")) - Clock.now() + 1ms)
}

// Runs one command with the clock a year ahead, and then puts the clock right.
pub fn run_with_wrong_clock(arguments: Str) {
  move_clock(24h * 365)
  _ = output_of(arguments)
  move_clock(24h * -365)
}

// Runs a command that has to succeed.
pub fn output_of(arguments: Str) -> Text {
  ran = run_command(arguments)
  expect (ran.exit_code, ran.stderr) == (0, "")
  ran.stdout
}

pub fn expect_refusal(arguments: Str, message: Str) {
  expect run_command(arguments) == CommandResult { exit_code: 1, stderr: "rides: {message}\n" }
}

pub fn expect_bad_usage(arguments: Str, words: Str) {
  ran = run_command(arguments)
  expect ran.exit_code == 2 and ran.stderr.contains(words)
}

pub fn expect_no_change(scene: fn()) {
  before = (saved_scheme(), outbox("ann"), outbox("bob"))
  scene()
  expect (saved_scheme(), outbox("ann"), outbox("bob")) == before
}

pub fn request(passenger: Str, date_and_hours: Str, options: Str = "") -> Text {
  "request {date_and_hours} --passenger {passenger} --phone 07 --from Zennor --to Truro {options}"
}

pub const january_statement = "statement 2027-01-01 2027-01-31"

pub fn saved_scheme() -> Text? { read_file(scheme_file) }

// Returns the last column of the list of drivers.
pub fn listed_mileage() -> Text {
  output_of("drivers").lines()[1..].filter_map(line => line.words().last()).join(" ")
}

pub fn outbox(driver: Str) -> List<Text> {
  main_host().run_function(() => {
    io.list_names("village/outbox/{driver}") catch io.Error { reason: :missing, .. } { [] }
  })
}

pub fn letter_to(driver: Str, name: Str) -> Text {
  read_file("village/outbox/{driver}/{name}.txt") else panic("that letter was written")
}
