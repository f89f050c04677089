// The lock, and races and faults across many commands. Those of just one subject are in its file.
import io
import server/scenarios {
  check_all_or_nothing, check_concurrent, main_host, move_clock, start_command,
}
import ../main { enter_drivers, outbox, output_of, request, with_open_offer, with_scheme }

// One command of each kind that can move ride 1 or its drivers.
table Rival   | arguments: Str {
  accept_ann  | "accept 1 ann"
  accept_bob  | "accept 1 bob"
  decline     | "decline 1 ann"
  expire      | "expire"
  assign      | "assign 1 bob"
  move        | "move 1 2027-01-08 15:00-16:00"
  cancel      | "cancel 1"
  estimate    | "estimate 1 40"
  busy        | "busy ann 2027-01-08 14:00-15:00"
  overlapping | "request 2027-01-08 14:30-16:00 --passenger Kerra --phone 07 --from Paul --to Truro"
}

test "two commands at once act as if one ran after the other" (
  first: Rival,
  second: Rival,
  is_overdue: Bool,
) with scenarios {
  set_time_limit(120s)
  with_open_offer(() => {
    if is_overdue { move_clock(4h) }
    check_concurrent(first.arguments, second.arguments, reads: ["sheet 2027-01-08", "drivers"])
  })
}

test "an acceptance that waits for the lock until after its deadline is too late" with scenarios {
  with_open_offer(() => {
    move_clock(4h - 3s)
    racers = main_host().run_function(() => {
      _lock = io.lock("village/")
      started = ["accept 1 ann", "expire", "accept 1 bob"].map(words => start_command(words))
      scenarios.wait(5s)
      started
    })

    expect racers.map(racer => racer.wait_for_exit(1m)) == [1, 0, 0]
    expect outbox("ann")[1..] == ["00000002-ride-1-expired.txt"]
    expect output_of("sheet 2027-01-08").contains("bob (02)")
  })
}

test "a command that's held up says what it's waiting for, and goes on waiting" with scenarios {
  with_scheme(() => {
    sheet = main_host().run_function(() => {
      _lock = io.lock("village/")
      started = start_command("sheet")
      scenarios.wait(1m)
      started
    })

    expect sheet.wait_for_exit(1m) == 0
    expect sheet.stderr().contains("waiting") and sheet.stderr().contains("village")
  })
}

test "whatever fails, a change and its messages happen completely or not at all" with scenarios {
  set_time_limit(120s)
  (elapsed, command) = each(
    (25h, "accept 1 ann"),
    (25h, "decline 1 ann"),
    (25h, "assign 1 bob"),
    (25h, "move 1 2027-01-08 10:00-11:00"),
    (25h, "cancel 1"),
    (31h, "expire"),
    (31h, "accept 1 bob"),
  )

  // If bob's offer is held up until he has accepted it, he is rightly sent just the booking.
  overtaken: List<Text> = if command == "accept 1 bob" {
    ["village/outbox/bob/00000003-ride-1-offer.txt"]
  } else {
    []
  }

  // A run after a fault comes a little later. With this answer time, any new offer lasts until the
  // pickup, so its deadline is the same in every run.
  with_scheme("--answer-time 30h", () => {
    enter_drivers()
    _ = output_of(request("Jago", "2027-01-08 14:00-15:00"))
    move_clock(elapsed)
    check_all_or_nothing(command, reads: ["sheet 2027-01-08"], ignored_files: overtaken)
  })
}

test "whatever fails, what's entered and the offers it moves are kept completely or not at all"
    with scenarios {
  set_time_limit(120s)
  (command, shows, asked) = each(
    // These two make an offer.
    (request("Kerra", "2027-01-08 14:30-16:00"), "calls", "ann bob"),
    ("free cat 2027-01-08 09:00-17:00", "driver cat", "cat ann"),
    // These two withdraw ann's offer, and make one to bob.
    ("busy ann 2027-01-08 14:00-15:00", "driver ann", "bob"),
    ("change-driver ann --seats 0", "driver ann", "bob"),
    ("add-driver dan --phone 04 --seats 3", "drivers", "ann"),
    ("miles ann 2027-01-06 12", "drivers", "ann"),
    ("estimate 1 40", "drivers", "ann"),
  )

  // As above, every offer lasts until its pickup. Only cat has the room for ride 2.
  with_scheme("--answer-time 100h", () => {
    enter_drivers()
    _ = output_of("add-driver cat --phone 03 --seats 3 --wheelchairs 1")
    _ = output_of(request("Jago", "2027-01-08 14:00-15:00"))
    _ = output_of(request("Lowen", "2027-01-08 10:00-11:00", "--wheelchairs 1"))
    check_all_or_nothing(command, reads: ["sheet 2027-01-08", shows])

    offers =
      output_of("sheet 2027-01-08").lines().filter_map(line => line.cut_text("offered to ").1)
    expect offers.map(offer => offer.cut(' ').0).join(" ") == asked
  })
}
