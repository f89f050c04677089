// Reading a scheme that the first version saved, and refusing one that's damaged.
import server/scenarios { read_file, run_command }
import ../main { outbox, output_of, saved_scheme, with_saved_scheme }

// A scheme as the first version saved it, with every kind of status and message. Don't bring it up
// to date: villages still have files like it.
const sample_bytes: [u8] = embed "../samples/scheme.json"

fn sample_scheme() -> Str { sample_bytes.utf8() else panic("the sample is text") }

// Each row changes one piece of the sample.
table Damage          | good: Str             | bad: Str              | complaint: Str {
  unordered_hours     | "08T13:00"            | "08T08:00"            | "out of order, or touch"
  touching_hours      | "08T13:00"            | "08T12:00"            | "out of order, or touch"
  no_answer_time      | "14400"               | "0"                   | "under a second"
  no_room             | `{"booked": "bob"}`   | `{"booked": "ann"}`   | "doesn't have room"
  offer_when_busy     | "08T13:00"            | "08T14:30"            | "outside its driver's free hours"
  two_rides_at_once   | "05T11:00"            | "08T14:30"            | "two rides at once"
  unknown_past_driver | `{"over": "ann"}`     | `{"over": "zed"}`     | "past ride's driver is unknown"
  unknown_reader      | `15, "driver": "bob"` | `15, "driver": "zed"` | "unknown ride or driver"
  unknown_ride        | `"ride": 1,`          | `"ride": 5,`          | "unknown ride or driver"
  unknown_both        | `"bob", "ride": 1,`   | `"zed", "ride": 77,`  | "unknown ride or driver"
  others_booking      | `15, "driver": "bob"` | `15, "driver": "ann"` | "isn't so"
  others_offer        | `17, "driver": "ann"` | `17, "driver": "bob"` | "isn't so"
  false_cancelling    | `"news": "booked"`    | `"news": "cancelled"` | "isn't so"
  repeated_number     | `"number": 16`        | `"number": 15`        | "wrongly numbered"
  number_to_come      | `"last_number": 20`   | `"last_number": 19`   | "wrongly numbered"
}

fn expect_damage(good: Str, bad: Str, complaint: Str) {
  expect sample_scheme().count(good) == 1
  damaged = sample_scheme().replace(good, bad)
  with_saved_scheme(damaged, () => {
    ran = run_command("calls")
    expect ran.exit_code == 3 and ran.stderr.contains(complaint)
    expect saved_scheme() == damaged
    expect outbox("ann").is_empty() and outbox("bob").is_empty()
  })
}

test "a scheme that the first version saved is still read" with scenarios {
  with_saved_scheme(sample_scheme(), () => {
    expect output_of("sheet 2027-01-05").contains("ann (01)")
    expect output_of("sheet 2027-01-08") == """
      Day sheet for Friday 2027-01-08
      Ride  Time         Passenger    Journey        Needs                 Driver
      2     10:00-11:00  Kerra (072)  Paul to Hayle  1 seat, 1 wheelchair  bob (02)
      3     14:00-15:00  Lowen (073)  Paul to Truro  1 seat                offered to ann until Wed 2027-01-06 12:00
      4     16:00-17:00  Mabyn (074)  Paul to Truro  2 seats               NO DRIVER
      5     18:00-19:00  Nance (075)  Paul to Truro  1 seat                cancelled

      """
    expect output_of("driver ann") == """
      ann, 01, 3 seats
      Drove 12 miles on 2027-01-05
      Free Fri 2027-01-08 09:00-12:00
      Free Fri 2027-01-08 13:00-17:00

      """

    // The offer hadn't been written, so its time starts afresh, in a new message.
    expect outbox("ann") == [
      "00000018-ride-4-expired.txt", "00000019-ride-5-withdrawn.txt", "00000021-ride-3-offer.txt",
    ]
    expect outbox("bob") == [
      "00000015-ride-2-booked.txt", "00000016-ride-3-declined.txt", "00000020-ride-5-cancelled.txt",
    ]
  })
}

test "of all the kinds of letter, only a booking names a passenger" with scenarios {
  with_saved_scheme(sample_scheme(), () => {
    _ = output_of("expire")

    // Passengers' numbers are 071 to 075.
    secrets = ["Jago", "Kerra", "Lowen", "Mabyn", "Nance", "07"]
    expect outbox("ann").size + outbox("bob").size == 6
    for driver in ["ann", "bob"] {
      for name in outbox(driver) {
        letter = read_file("village/outbox/{driver}/{name}") else panic("it was just listed")
        told = secrets.filter(secret => letter.contains(secret))
        if name == "00000015-ride-2-booked.txt" {
          expect told == ["Kerra", "07"] and letter.contains("(072)")
        } else {
          expect told.is_empty()
        }
      }
    }
  })
}

test "a damaged state is reported and left alone" with scenarios {
  with_saved_scheme(`{"answer_ti`, () => {
    ran = run_command("add-driver ann --phone 01 --seats 3")
    expect ran.exit_code == 3 and ran.stderr.contains("scheme.json is damaged")
    expect saved_scheme() == `{"answer_ti`
  })
}

test "a saved scheme that breaks a rule is reported and left alone" with scenarios {
  damage = each(Damage.all)
  expect_damage(damage.good, damage.bad, damage.complaint)
}

test "a saved scheme with an offer in busy hours is reported and left alone" with scenarios {
  busy = `"busy": {"spans": [{"start": "2027-01-08T14:30:00Z", "end": "2027-01-08T16:00:00Z"}]}`
  expect_damage(`"phone": "01"`, `"phone": "01", ` + busy, "overlaps its driver's busy hours")
}

test "a saved scheme with real miles on a driverless ride is reported and left alone"
    with scenarios {
  waiting = `"status": "waiting"`
  expect_damage(waiting, `"real_miles": 5, ` + waiting, "real miles, but no driver")
}

test "a saved scheme with no message numbers left is reported and left alone" with scenarios {
  expect_damage(`"last_number": 20`, `"last_number": 9223372036854775807`, "last_number")
}

test "whatever a saved number is, a command works or reports damage" with scenarios {
  sample = sample_scheme()
  var starts = List<Int>()
  for at in 0..sample.size {
    if sample[at].is_digit() and sample[..at].ends_with(": ") { starts.push(at) }
  }

  start = each(starts)
  end = sample.skip(start, ascii_set("0123456789"))
  number = each(-1, 0, 255, 1_000_000_000_000, Int.max_value() - 1, Int.max_value())
  edited = "{sample[..start]}{number}{sample[end..]}"
  with_saved_scheme(edited, () => {
    // This makes one message as it catches up, and then another.
    ran = run_command("cancel 2")
    if ran.stderr.contains("scheme.json is damaged") {
      expect ran.exit_code == 3 and saved_scheme() == edited
    } else {
      expect (ran.exit_code, ran.stdout) == (0, "Ride 2, Fri 2027-01-08 10:00-11:00: cancelled\n")
      _ = output_of("calls")
    }
  })
}
