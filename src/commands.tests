import ./examples { at, between, car }

type Entering = busy | free | free_and_clear
type Quarter = Int where 0 <= it <= 3
type Few = Int where 1 <= it <= 3

// Hours are entered in quarters of a day, and may run past midnight.
data Entry { entering: Entering, day: Few, first: Quarter, extra: Quarter, days: Few }

type Mark = blank | free | busy

fn Entry.command(self) -> Command {
  after = @first + 1 + @extra
  typed = "{6 * @first}:00-{6 * (after % 4)}:00{if after >= 4 { "+1" } else { "" }}"
  hours = ClockRange.read(typed) else panic("they're valid hours")
  date = date_of(at(24 * @day))
  repeat = Repeat { days: @days }
  if @entering is :busy { return :busy("ann", date, hours, repeat) }
  :free("ann", date, hours, repeat, Freeing { clear_busy: @entering is :free_and_clear })
}

fn Entry.quarters(self) -> List<Int> {
  var quarters = List<Int>()
  for day in @day..@day + @days {
    for quarter in @first..=@first + @extra { quarters.push(4 * day + quarter) }
  }

  quarters
}

// Returns a line for each whole run of that mark that is wanted.
fn stretches(diary: [Mark], mark: Mark, label: Str, is_wanted: fn(Int, Int) -> Bool) -> List<Text> {
  var lines = List<Text>(), first = 0
  for stretch in diary.chunks_by(same => same) {
    after = first + stretch.size
    if stretch[0] == mark and is_wanted(first, after) {
      lines.push("{label} {span_text(between(6 * first, 6 * after))}")
    }

    first = after
  }

  lines
}

// The clock is at the start of that quarter.
fn expect_diary(entries: [Entry], now: Int) {
  var scheme = Scheme.new(4h), diary = List.filled(28, Mark.blank)
  scheme.add_driver("ann", "01", car)
  for entry in entries {
    quarters = entry.quarters()
    if quarters.all(quarter => quarter < now) {
      before = copy scheme
      expect run(entry.command(), edit scheme, at(6 * now)) fails Refusal.in_the_past
      expect scheme == before
      continue
    }

    for quarter in quarters {
      stays_busy = entry.entering is :free and diary[quarter] is :busy
      diary[quarter] = if entry.entering is :busy or stays_busy { :busy } else { :free }
    }

    still_busy = stretches(diary, :busy, "Still busy", (first, after) => {
      entry.entering is :free and quarters.any(quarter => first <= quarter < after)
    })

    printed = run(entry.command(), edit scheme, at(6 * now))
    expect printed.lines()[1..].join("\n") == still_busy.join("\n")

    page = stretches(diary, :free, "Free", (_, after) => now < after)
      + stretches(diary, :busy, "Busy", (_, after) => now < after)
    expect run(:driver("ann"), edit scheme, at(6 * now)).lines()[1..].join("\n") == page.join("\n")
  }
}

test "free and busy hours agree with a diary, in whatever order they're entered" (
  entries: List<Entry>,
) {
  expect_diary(entries, now: 0)
}

test "they still agree when some have ended, and only those wholly past are refused" (
  entries: List<Entry>,
  day: Few,
  quarter: Quarter,
) {
  expect_diary(entries, now: 4 * (day + 1) + quarter)
}
