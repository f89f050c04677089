// Compares the scheme with a plain model, which thinks in whole hours and calls none of its code.
// The model comes first. From `take_step` on, each step is run on both, and they're compared.
import ./drivers { Name, Room }
import ./examples { at, between, car, request_for, scheme_of, van }
import ./letters { letter }
import ./post { Message, News }
import ./reports { call_list, mileage_statement }
import ./rides { Status }
import ./scheme { Scheme }
import ./spans { Span }
import ./statement { Period }
import ./uk_time { date_of }

type Who = ann | bob | cat
type Few = Int where 0 <= it <= 3
type Places = Int where 0 <= it <= 2
data Slot { start: Few, extra: Few }
data Load { seats: Places, wheelchairs: Places }
data Vehicle { seats: Few, wheelchairs: Places }

// The rides lie around the midnight that begins day 2. Miles stop being recent at that midnight and
// the one before it.
table Day            | number: Int {
  recent_until_day_0 | -27
  recent_until_day_1 | -26
  recent_until_day_2 | -25
  day_0              | 0
  day_2              | 2
}

table Beginning    | hour: Int {
  over_a_day_ahead | 20
  that_morning     | 36
  that_evening     | 44
  near_midnight    | 47
}

const far_ahead = 1000

type Step =
  | request(Slot, Load, estimate: Few?)
  | wait(Few)
  | set_clock(Beginning)
  | weeks_later(Few)
  | run_far_ahead  // One command runs with the clock past every ride, and it's then put right.
  | accept(Few, Who)
  | decline(Few, Who)
  | assign(Few, Who)
  | move(Few, Slot)
  | cancel(Few, not_driven: Bool)
  | set_miles(Who, Day, Few)
  | estimate(Few, miles: Few)
  | drove(Few, miles: Few)
  | set_vehicle(Who, Vehicle)
  | free(Who, Slot, clear_busy: Bool)
  | busy(Who, Slot)
  | set_outbox(Who, is_broken: Bool)

fn Slot.first(self) -> Int { 46 + 2 * @start }
fn Slot.after(self) -> Int { @first() + 1 + @extra }

fn Slot.hours(self) -> Set<Int> {
  var hours = Set<Int>()
  for hour in @first()..@after() { hours.add(hour) }
  hours
}

fn Vehicle.fits(self, load: Load) -> Bool {
  @seats >= load.seats and @wheelchairs >= load.wheelchairs
}

// It has less than before of something that the load needs more of.
fn Vehicle.gives_up(self, had: Vehicle, load: Load) -> Bool {
  (@seats < had.seats and @seats < load.seats)
    or (@wheelchairs < had.wheelchairs and @wheelchairs < load.wheelchairs)
}

data Volunteer {
  miles: Map<Int, Int>,
  vehicle: Vehicle,
  busy: Set<Int> = Set(),
  has_broken_outbox: Bool = false,
}

fn volunteer_with(room: Room, miles: Int) -> Volunteer {
  vehicle = Vehicle { seats: room.seats, wheelchairs: room.wheelchairs }
  Volunteer { miles: Map.of_pairs([(0, miles)]), vehicle }
}

data Trip {
  slot: Slot,
  load: Load,
  estimate: Int?,
  real_miles: Int? = none,
  moved_from: Slot? = none,
  asked: Who? = none,
  deadline: Int = 0,
  is_offer_written: Bool = false,
  driver: Who? = none,
  is_archived: Bool = false,  // This is saved, but none of the model's rules looks at it.
  is_cancelled: Bool = false,
  passed: Set<Who> = Set(),
  declined: Set<Who> = Set(),
}

data Model { now: Int, volunteers: Map<Who, Volunteer>, trips: List<Trip> = [] }

fn Model.today(self) -> Int { @now / 24 }

fn Model.counts_for(self, who: Who, trip: Trip) -> Bool {
  (trip.asked == who or trip.driver == who) and trip.slot.first() / 24 > @today() - 28
}

fn Model.recent_miles(self, who: Who) -> Int {
  var total = 0
  for days_ago in 0..28 {
    total += @volunteers[who].miles.get(@today() - days_ago) else 0
  }

  for trip in @trips {
    if @counts_for(who, trip) { total += trip.real_miles else trip.estimate else 0 }
  }

  total
}

fn Model.least_miles_first(self) -> List<Who> { Who.all.sorted_by(who => @recent_miles(who)) }

fn Model.reachable(self) -> List<Who> {
  Who.all.filter(who => not @volunteers[who].has_broken_outbox)
}

fn Model.can_be_asked(self, who: Who, trip: Trip) -> Bool {
  volunteer = @volunteers[who]
  volunteer.vehicle.fits(trip.load) and not volunteer.busy.has_any(trip.slot.hours())
}

fn Model.catch_up(edit self) {
  for edit trip in @trips {
    trip.is_archived = trip.driver is not none and (trip.is_archived or trip.slot.after() <= @now)
    who = trip.asked else continue
    if not trip.is_offer_written {
      trip.deadline = max(trip.deadline, min(@now + 4, trip.slot.first()))
    }

    if trip.deadline <= @now {
      trip.passed.add(who)
      trip.asked = none
    }
  }

  for i in 0..@trips.size {
    if @trips[i].asked is some(who) and not @can_be_asked(who, @trips[i]) { @trips[i].asked = none }
  }

  for hour in @now + 1..60 {
    for i in 0..@trips.size {
      trip = @trips[i]
      if trip.slot.first() != hour
          or trip.is_cancelled
          or (trip.asked else trip.driver) is not none {
        continue
      }

      during = @trips.filter(other => other.slot.hours().has_any(trip.slot.hours()))
      line = @least_miles_first().filter(who => {
        @can_be_asked(who, trip)
          and not trip.passed.has(who)
          and not during.any(other => other.asked == who or other.driver == who)
      })

      @trips[i].asked = line.first()
      @trips[i].deadline = min(@now + 4, hour)
      @trips[i].is_offer_written = false
    }
  }

  for edit trip in @trips {
    if trip.asked is some(who) and not @volunteers[who].has_broken_outbox {
      trip.is_offer_written = true
    }
  }
}

// Returns false if the step should be refused.
fn Model.apply(edit self, step: Step) -> Bool {
  if step is :accept(i, _)
        | :decline(i, _)
        | :assign(i, _)
        | :move(i, _)
        | :cancel(i, _)
        | :estimate(i, _)
        | :drove(i, _)
      and i >= @trips.size {
    return false
  }

  now = @now
  match step {
    :request(slot, load, estimate) => {
      if slot.after() <= now { return false }
      @trips.push(Trip { slot, load, estimate })
    }
    :wait(hours) => @now += hours * hours
    :set_clock(beginning) => @now = beginning.hour
    // The rides stop counting at the midnights that begin days 29 and 30.
    :weeks_later(days) => @now = 24 * (28 + days)
    :run_far_ahead => {
      @now = far_ahead
      @catch_up()
      @now = now
    }
    :accept(i, who) => {
      if @trips[i].asked != who { return @trips[i].driver == who }
      @trips[i] = Trip { ..@trips[i], asked: none, driver: who }
    }
    :decline(i, who) => {
      trip = @trips[i]
      if trip.asked == who or trip.driver == who {
        if trip.slot.after() <= now { return false }
        @trips[i] = Trip { ..trip, asked: none, driver: none, real_miles: none }
      } else if not trip.passed.has(who) {
        return false
      }

      @trips[i].passed.add(who)
      @trips[i].declined.add(who)
    }
    :assign(i, who) => {
      trip = copy @trips[i]
      hours = trip.slot.hours()
      if trip.driver is some(driver) { return driver == who and now < trip.slot.after() }
      if trip.is_cancelled or not @volunteers[who].vehicle.fits(trip.load) { return false }

      if @trips.any(other => other.driver == who and other.slot.hours().has_any(hours)) {
        return false
      }

      for edit other in @trips {
        if other.asked == who and other.slot.hours().has_any(hours) { other.asked = none }
      }

      @trips[i] = Trip { ..trip, asked: none, driver: who }
    }
    // Every trip has its own passenger, so none is the same journey as another.
    :move(i, slot) => {
      trip = copy @trips[i]
      is_over = trip.driver is not none and trip.slot.after() <= now
      if trip.is_cancelled or is_over or slot.after() <= now { return false }
      if slot == trip.slot { return true }

      if trip.driver is some(who) {
        for j, other in @trips {
          if j != i and other.driver == who and other.slot.hours().has_any(slot.hours()) {
            return false
          }
        }

        for edit other in @trips {
          if other.asked == who and other.slot.hours().has_any(slot.hours()) { other.asked = none }
        }
      }

      @trips[i] = Trip {
        ..trip,
        slot,
        moved_from: trip.slot,
        asked: none,
        passed: Set(),
        declined: Set(),
      }
    }
    :cancel(i, not_driven) => {
      trip = @trips[i]
      if trip.driver is not none and trip.slot.after() <= now and not not_driven { return false }
      @trips[i] = Trip { ..trip, asked: none, driver: none, real_miles: none, is_cancelled: true }
    }
    :set_miles(who, day, miles) => {
      if day.number > @today() { return false }
      @volunteers[who].miles[day.number] = miles
    }
    :estimate(i, miles) => {
      if @trips[i].is_cancelled { return false }
      @trips[i].estimate = miles
    }
    :drove(i, miles) => {
      if @trips[i].driver is none or now < @trips[i].slot.after() { return false }
      @trips[i].real_miles = miles
    }
    :set_vehicle(who, vehicle) => {
      had = @volunteers[who].vehicle
      if @bookings(who).any(trip => vehicle.gives_up(had, trip.load)) { return false }
      @volunteers[who].vehicle = vehicle
    }
    // Everyone begins free at all hours, so only the busy ones can change.
    :free(who, slot, clear_busy) => {
      if slot.after() <= now { return false }
      if clear_busy {
        @volunteers[who].busy.retain(hour => not slot.hours().has(hour))
      }
    }
    :busy(who, slot) => {
      if slot.after() <= now { return false }
      if @bookings(who).any(trip => trip.slot.hours().has_any(slot.hours())) { return false }
      @volunteers[who].busy.add_all(slot.hours())
    }
    :set_outbox(who, is_broken) => @volunteers[who].has_broken_outbox = is_broken
  }

  true
}

fn Model.bookings(self, who: Who) -> List<Trip> {
  @trips.filter(trip => trip.driver == who and @now < trip.slot.after())
}

fn Trip.status(self) -> Status {
  if @driver is some(who) {
    return if @is_archived { :archived(who.name) } else { :booked(who.name) }
  }

  if @asked is some(who) { return :offered(who.name, at(@deadline)) }
  if @is_cancelled { :cancelled } else { :waiting }
}

// Day 0 is Wednesday 2027-01-06, and no slot begins after day 2.
fn typed_date(day: Int) -> Text { "2027-01-0{6 + day}" }

fn typed_hour(hour: Int) -> Text { "{(hour % 24).zero_pad(2)}:00" }

fn Slot.typed(self) -> Text {
  day = @first() / 24
  weekday = ["Wed", "Thu", "Fri"][day]
  overnight = if @after() / 24 > day { "+1" } else { "" }
  "{weekday} {typed_date(day)} {typed_hour(@first())}-{typed_hour(@after())}{overnight}"
}

// Returns all that a driver should be told about the trip's hours.
fn Trip.hours_lines(self) -> List<Text> {
  var lines: List<Text> = ["When: {@slot.typed()}"]
  if @moved_from is some(earlier) { lines.push("Moved from: {earlier.typed()}") }
  lines
}

// Returns the call list's line on why to ring about this trip, if it has one. Each line says no
// more than the tests that lead to it show.
fn Model.why_ring(self, trip: Trip) -> Text? {
  if trip.is_cancelled or trip.driver is not none { return none }
  if trip.slot.first() <= @now {
    return "MISSED: it has no driver, and the pickup time has passed. Ring the passenger, then cancel or assign it."
  }

  who = trip.asked else return "No driver is left to offer it to."
  if not trip.is_offer_written {
    return "The offer couldn't be written to {who.name}'s outbox."
  }

  if trip.slot.first() - @now > 24 { return none }
  "The pickup is soon, and {who.name} hasn't answered yet."
}

fn Model.whom_to_ring(self, trip: Trip) -> List<Text> {
  if trip.slot.after() <= @now { return [] }
  during = @trips.filter(other => other.slot.hours().has_any(trip.slot.hours()))
  var lines = List<Text>()
  for who in @least_miles_first() {
    volunteer = @volunteers[who]
    if not volunteer.vehicle.fits(trip.load)
        or trip.declined.has(who)
        or during.any(other => other.driver == who) {
      continue
    }

    standing = if trip.asked == who {
      "has the offer"
    } else if trip.passed.has(who) {
      "didn't answer"
    } else if volunteer.busy.has_any(trip.slot.hours()) {
      "not listed as free"
    } else if during.any(other => other.asked == who) {
      "has another offer at that time"
    } else {
      "not asked"
    }

    lines.push("Try {who.name} (01): {standing}")
  }

  if lines.is_empty() { ["There's no driver worth ringing. Tell the passenger."] } else { lines }
}

// Returns how each line about a ride on the call list begins.
fn Model.call_list(self) -> List<Text> {
  var lines = List<Text>()
  for hour in 0..60 {
    for i, trip in @trips {
      if trip.slot.first() == hour and @why_ring(trip) is some(why) {
        lines.append(["Ride {i + 1},", "Zennor to Truro", why])
        lines.append(@whom_to_ring(trip))
      }
    }
  }

  lines
}

fn amount_text(miles: Int) -> Text {
  pence = 45 * miles
  "{miles.with_noun("mile")}, £{pence / 100}.{(pence % 100).zero_pad(2)}"
}

// Returns the statement's lines after the first, for those days and the ones between.
fn Model.statement(self, first: Int, last: Int) -> List<Text> {
  var lines = List<Text>(), total = 0
  for who in Who.all {
    var own = List<Text>(), miles = 0
    for hour in 24 * first..24 * (last + 1) {
      for i, trip in @trips {
        if trip.driver != who or trip.slot.first() != hour or @now < trip.slot.after() { continue }
        figure = trip.real_miles.map(real => real.with_noun("mile")) else "MILES NEEDED"
        own.push("  Ride {i + 1} on {typed_date(hour / 24)}, Zennor to Truro: {figure}")
        miles += trip.real_miles else 0
      }
    }

    if not own.is_empty() { lines.append(["{who.name}: {amount_text(miles)}"] + own) }
    total += miles
  }

  lines.push("Total: {amount_text(total)}")
  for hour in 24 * first..24 * (last + 1) {
    for i, trip in @trips {
      if trip.slot.first() == hour and not trip.is_cancelled and @now < trip.slot.after() {
        lines.push("NOT OVER YET: ride {i + 1} on {typed_date(hour / 24)}, Zennor to Truro")
      }
    }
  }

  lines
}

fn take_step(edit scheme: Scheme, step: Step, now: Moment) {
  match step {
    :request(slot, load, estimate) => {
      needs = Room { seats: u8(load.seats), wheelchairs: u8(load.wheelchairs) }
      hours = between(slot.first(), slot.after())
      request = request_for("passenger {scheme.rides.size}", hours, needs)
      _ = scheme.add_ride(request, now, estimate.map(miles => u16(miles)))
    }
    :wait(_) | :set_clock(_) | :weeks_later(_) | :set_outbox(_, _) => {}
    :run_far_ahead => scheme.catch_up(at(far_ahead))
    :accept(i, who) => scheme.accept(i, who.name, now)
    :decline(i, who) => scheme.decline(i, who.name, now)
    :assign(i, who) => scheme.assign(i, who.name, now)
    :move(i, slot) => scheme.move_ride(i, between(slot.first(), slot.after()), now)
    :cancel(i, not_driven) => scheme.cancel(i, now, not_driven)
    :set_miles(who, day, miles) =>
      scheme.set_miles(who.name, date_of(at(24 * day.number)), u16(miles), date_of(now))
    :estimate(i, miles) => scheme.set_estimate(i, u16(miles))
    :drove(i, miles) => _ = scheme.set_real_miles(i, u16(miles), now)
    :set_vehicle(who, vehicle) => {
      room = Room { seats: u8(vehicle.seats), wheelchairs: u8(vehicle.wheelchairs) }
      scheme.change_driver(who.name, "01", room, now)
    }
    :free(who, slot, clear_busy) =>
      scheme.mark_free(who.name, [between(slot.first(), slot.after())], now, clear_busy)
    :busy(who, slot) => scheme.mark_busy(who.name, [between(slot.first(), slot.after())], now)
  }
}

fn expect_same_statuses(scheme: Scheme, model: Model) {
  expect scheme.rides.map(ride => ride.status) == model.trips.map(trip => trip.status())
}

fn expect_same_mileage(scheme: Scheme, model: Model) {
  mileage = scheme.mileage(date_of(at(model.now)))
  for who in Who.all { expect mileage[who.name] == model.recent_miles(who) }
}

fn expect_hours_in_letters(scheme: Scheme, model: Model, written: [Message]) {
  for message in written {
    hours = model.trips[message.ride].hours_lines().join("\n")
    expect letter(scheme, message).contains("\n\n{hours}\nFrom: ")
  }
}

// Leaves out the messages to pass on by phone, which come last.
fn lines_about_rides(printed: Str) -> List<Text> {
  var lines = List<Text>()
  for line in printed.lines() {
    if line.starts_with("Tell ") or line == "No rides need a phone call." { break }
    if not line.is_empty() { lines.push(line.trim()) }
  }

  lines
}

fn expect_same_rides_to_ring_about(scheme: Scheme, model: Model) {
  printed = lines_about_rides(call_list(scheme, at(model.now)))
  beginnings = model.call_list()
  expect printed.size == beginnings.size
  for i, line in printed { expect line.starts_with(beginnings[i]) }
}

fn expect_hours_in_tell_entries(scheme: Scheme, model: Model) {
  calls = call_list(scheme, at(model.now))
  entries = calls.split_text("\n\n").filter(entry => entry.starts_with("Tell "))
  by_phone = scheme.post.unsent.filter(message => message.news is not :offer(_))
  expect entries.size == by_phone.size
  for i, message in by_phone {
    hours = model.trips[message.ride].hours_lines().map(line => "  {line}")
    expect entries[i].lines()[2..].join("\n") == hours.join("\n")
  }
}

// The statement is for those days and the ones between.
fn expect_same_statement(scheme: Scheme, model: Model, first: Int, last: Int) {
  period = Period { first: date_of(at(24 * first)), last: date_of(at(24 * last)) }
  statement = mileage_statement(scheme, period, 45, at(model.now))

  // No driver's ride is left off, or is on it twice.
  for i, trip in model.trips {
    if trip.driver is not none and first <= trip.slot.first() / 24 <= last {
      expect statement.lower_ascii().count("ride {i + 1} on ") == 1
    }
  }

  expect statement.lines()[1..].join("\n") == model.statement(first, last).join("\n")
}

// What a letter told its driver about a ride.
data Told { news: News, hours: Span }

// The latest letter to each driver about each ride, by the ride's index.
data Outboxes { latest: Map<(Name, Int), Told> = Map() }

fn Outboxes.deliver(edit self, edit scheme: Scheme, written: [Message]) {
  for message in written {
    hours = scheme.rides[message.ride].request.hours
    @latest[(message.driver, message.ride)] = Told { news: message.news, hours }
  }

  scheme.mark_sent(Set.of(written.map(message => message.number)))
}

// What a driver who has only read their outbox takes a ride's status to be.
fn Outboxes.belief(self, name: Name, ride: Int) -> Status? {
  match (try @latest.get((name, ride))).news {
    :offer(deadline) => :offered(name, deadline)
    :booked => :booked(name)
    :declined | :expired | :withdrawn | :cancelled => none
  }
}

fn expect_true_beliefs(outboxes: Outboxes, model: Model) {
  for i, trip in model.trips {
    for who in model.reachable() {
      // A driver isn't written to when a ride is archived, so this is its status before then.
      status = Trip { ..trip, is_archived: false }.status()
      truth: Status? = if (trip.asked else trip.driver) == who { status } else { none }
      expect outboxes.belief(who.name, i) == truth

      // Nobody turns up at a ride's old time.
      if truth is not none {
        expect outboxes.latest[(who.name, i)].hours == between(trip.slot.first(), trip.slot.after())
      }
    }
  }
}

fn expect_agreement(beginning: Beginning, steps: [Step]) {
  minibus = Room { seats: 2, wheelchairs: 2 }
  var scheme = scheme_of([("cat", van, 1), ("bob", minibus, 2), ("ann", car, 1)])
  var model = Model {
    now: beginning.hour,
    volunteers: Map.of_pairs([
      (Who.ann, volunteer_with(car, 1)),
      (Who.bob, volunteer_with(minibus, 2)),
      (Who.cat, volunteer_with(van, 1)),
    ]),
  }

  var outboxes = Outboxes {}
  for step in steps {
    is_allowed = model.apply(step)
    model.catch_up()

    var was_allowed = true
    take_step(edit scheme, step, at(model.now)) catch _ { was_allowed = false }
    scheme.catch_up(at(model.now))
    expect was_allowed == is_allowed
    expect_same_statuses(scheme, model)
    expect_same_mileage(scheme, model)

    reachable = model.reachable()
    written = scheme.post.unsent.filter(message => reachable.any(who => who.name == message.driver))
    expect_hours_in_letters(scheme, model, written)
    outboxes.deliver(edit scheme, written)
    expect_true_beliefs(outboxes, model)

    expect_same_rides_to_ring_about(scheme, model)
    expect_hours_in_tell_entries(scheme, model)
    for (first, last) in [(1, 1), (2, 2), (1, 2)] {
      expect_same_statement(scheme, model, first, last)
    }
  }
}

test "the scheme, the outboxes, the call list and the statements agree with a plain model" (
  beginning: Beginning,
  earlier_miles: [(Who, Day, Few); 3],
  first_rides: [(Slot, Load, Few?); 3],
  steps: List<Step>,
) {
  opening = earlier_miles.map(((who, day, miles)) => Step.set_miles(who, day, miles))
    + first_rides.map(((slot, load, estimate)) => Step.request(slot, load, estimate))

  expect_agreement(beginning, opening + steps)
}

// Steps of every kind seldom move a ride that has been booked or passed on, so here each round may.
test "they still agree when rides move again and again" (
  beginning: Beginning,
  first_rides: [(Slot, Few?); 4],
  rounds: [(Step, Few, Who, Bool, Slot); 6],
) {
  load = Load { seats: 1, wheelchairs: 0 }
  var steps = first_rides.map(((slot, estimate)) => Step.request(slot, load, estimate))
  for (other, i, who, says_yes, slot) in rounds {
    steps.append([other, if says_yes { :assign(i, who) } else { :decline(i, who) }, :move(i, slot)])
  }

  expect_agreement(beginning, steps)
}

test "they agree on a driver whose room went under a wrong clock" {
  no_room = Vehicle { seats: 0, wheelchairs: 0 }
  expect_agreement(:over_a_day_ahead, [
    :request(Slot { start: 0, extra: 1 }, Load { seats: 0, wheelchairs: 1 }, none),
    :weeks_later(0),
    :assign(0, :cat),
    :set_vehicle(:cat, no_room),
    :set_clock(:near_midnight),
    :set_vehicle(:cat, no_room),
  ])
}
