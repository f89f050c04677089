fn span_of(date: Str, range: Str) -> Span {
  hours = ClockRange.read(range) else panic("the test's hours are valid")
  hours.on(Date.parse(date) else panic("the test's date is valid"))
}

test "hours that are backwards, empty or misspelled are refused" {
  text = each(
    "12:00-09:00",
    "09:00-09:00",
    "9-12",
    "09:00",
    "09:00-24:00",
    "09:0-10:00",
    "",
    "1:00-2:00+2",
  )
  expect ClockRange.read(text) is none
}

test "times are on the UK's clocks, in winter and summer" {
  expect time.format(span_of("2027-01-08", "9:00-10:00").start) == "2027-01-08T09:00:00.000Z"
  expect time.format(span_of("2027-07-08", "9:00-10:00").start) == "2027-07-08T08:00:00.000Z"
  expect span_text(span_of("2027-07-08", "00:30-01:00+1")) == "Thu 2027-07-08 00:30-01:00+1"
}

test "a span may cross a change of the clocks, but not start or end in it" {
  night = span_of("2027-03-27", "23:00-03:00+1")
  expect night.end - night.start == 3h
  expect span_of(each("2027-03-28", "2027-10-31"), "01:30-04:00") fails BadTime.clocks_change(_, _)
}

test "the calendar's ends are handled" {
  expect span_text(span_of("0000-01-01", "00:00-01:00")) == "Sat 0000-01-01 00:00-01:00"
  expect span_of("9999-12-31", "23:00-01:00+1") fails BadTime.past_the_calendar
}

type Minute = Int where 0 <= it < 24 * 60

fn typed_clock(minute: Minute) -> Text { "{(minute / 60).zero_pad(2)}:{(minute % 60).zero_pad(2)}" }

test "hours print as they were typed, and start on their own day" (
  date: Date,
  from: Minute,
  to: Minute,
) {
  range = "{typed_clock(from)}-{typed_clock(to)}{if to <= from { "+1" } else { "" }}"
  span = span_of("{date}", range) catch bad {
    match bad {
      :clocks_change(day, _) => expect whole_day(day).end - whole_day(day).start != 24h
      :past_the_calendar => expect "{date}" == "9999-12-31"
    }

    return
  }

  expect span_text(span).ends_with(" {date} {range}")
  expect whole_day(date).start <= span.start < whole_day(date).end
}
