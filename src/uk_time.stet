// Times as coordinators type and read them. They're always on the UK's clocks, so two coordinators
// with different TZ settings can't disagree about when a ride is.
import time { Date, TimeOfDay }
import tzdata
import zone { LocalTime, Zone }
import ./spans { Span }

const uk: Zone = tzdata.load("Europe/London") else panic("the UK is in the zone database")

// Part of a day, such as 09:00-12:30. It only runs past midnight if it says so, as 22:00-01:00+1
// does, so that swapping the times by mistake can't book most of a day.
pub data ClockRange { from: TimeOfDay, to: TimeOfDay, ends_next_day: Bool }

pub ClockRange is Shown {
  fn text(self) -> Text {
    "{clock_text(@from)}-{clock_text(@to)}{if @ends_next_day { "+1" } else { "" }}"
  }
}

pub ClockRange is FromText {
  misfit = "must be hours such as 09:00-12:30, or 22:00-01:00+1 to end the next day"

  fn read(text: Str) -> ClockRange? {
    (first, some(rest)) = text.cut('-') else return none
    ends_next_day = rest.ends_with("+1")
    from = try read_clock(first)
    to = try read_clock(rest.trim_suffix("+1"))
    if not ends_next_day and to.ms_since_midnight() <= from.ms_since_midnight() { return none }
    ClockRange { from, to, ends_next_day }
  }
}

fn read_clock(text: Str) -> TimeOfDay? {
  (hour, some(minute)) = text.cut(':') else return none
  if not (1 <= hour.size <= 2 and minute.size == 2) { return none }
  TimeOfDay.of(Int(try hour.parse_digits(10)), Int(try minute.parse_digits(10)), 0)
}

fn clock_text(clock: TimeOfDay) -> Text { "{clock.hour.zero_pad(2)}:{clock.minute.zero_pad(2)}" }

pub type BadTime = clocks_change(Date, TimeOfDay) | past_the_calendar

pub BadTime is Shown {
  fn text(self) -> Text {
    match self {
      :clocks_change(date, clock) =>
        "the clocks change on {date}, so {clock_text(clock)} happens twice or not at all"
      :past_the_calendar => "that goes past the year 9999"
    }
  }
}

pub fn days_after(date: Date, days: Int) -> Date {
  date.plus_days(days) else fail BadTime.past_the_calendar
}

fn moment_of(date: Date, clock: TimeOfDay) -> Moment {
  :unique(moment) =
    uk.to_moment(LocalTime { date, time: clock }) else fail BadTime.clocks_change(date, clock)
  moment
}

pub fn ClockRange.on(self, date: Date) -> Span {
  last_date = if @ends_next_day { days_after(date, 1) } else { date }
  Span { start: moment_of(date, @from), end: moment_of(last_date, @to) }
}

pub fn date_of(moment: Moment) -> Date { uk.to_local(moment).date }

pub fn moment_text(moment: Moment) -> Text { uk.format("%a %Y-%m-%d %H:%M", moment) }

// Such as "09:00-12:30", or "22:00-01:00+1".
pub fn clock_range_text(span: Span) -> Text {
  days = time.days_between(date_of(span.start), date_of(span.end))
  range = "{uk.format("%H:%M", span.start)}-{uk.format("%H:%M", span.end)}"
  if days == 0 { range } else { "{range}+{days}" }
}

// Such as "Fri 2027-01-08 09:00-12:30".
pub fn span_text(span: Span) -> Text {
  "{uk.format("%a %Y-%m-%d", span.start)} {clock_range_text(span)}"
}

pub fn date_text(date: Date) -> Text { zone.format("%A %Y-%m-%d", date.start_of_day()) }

pub fn whole_day(date: Date) -> Span {
  start = uk.start_of_day(date)
  Span { start, end: date.plus_days(1).map(next => uk.start_of_day(next)) else (start + 24h) }
}
