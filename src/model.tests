// Compares the scheme with a plain model, which thinks in whole hours and calls none of its code.
import ./drivers { Name, Room }
import ./examples { at, between, car, one_seat, one_wheelchair, request_for, scheme_of, van }
import ./post { News }
import ./rides { Status }
import ./scheme { Scheme }
import ./uk_time { date_of }

type Who = ann | bob | cat
type Few = Int where 0 <= it <= 3
data Slot { start: Few, extra: Few }

type Step =
  | request(Slot, needs_wheelchair: Bool)
  | wait(Few)
  | accept(Few, Who)
  | decline(Few, Who)
  | assign(Few, Who)
  | cancel(Few)
  | set_miles(Who, Few)
  | set_vehicle(Who, is_van: Bool)
  | free(Who, Slot)
  | busy(Who, Slot)

fn Slot.first(self) -> Int { 10 + 2 * @start }
fn Slot.after(self) -> Int { @first() + 1 + @extra }

fn Slot.hours(self) -> Set<Int> {
  var hours = Set<Int>()
  for hour in @first()..@after() { hours.add(hour) }
  hours
}

data Volunteer { miles: Int, is_van: Bool, busy: Set<Int> = Set() }

data Trip {
  slot: Slot,
  needs_wheelchair: Bool,
  asked: Who? = none,
  deadline: Int = 0,
  driver: Who? = none,
  is_cancelled: Bool = false,
  passed: Set<Who> = Set(),
}

data Model { now: Int = 0, volunteers: Map<Who, Volunteer>, trips: List<Trip> = [] }

fn Model.can_be_asked(self, who: Who, trip: Trip) -> Bool {
  volunteer = @volunteers[who]
  (volunteer.is_van or not trip.needs_wheelchair) and not volunteer.busy.has_any(trip.slot.hours())
}

fn Model.catch_up(edit self) {
  for edit trip in @trips {
    who = trip.asked else continue
    if trip.deadline <= @now {
      trip.passed.add(who)
      trip.asked = none
    }
  }

  for i in 0..@trips.size {
    if @trips[i].asked is some(who) and not @can_be_asked(who, @trips[i]) { @trips[i].asked = none }
  }

  for hour in @now + 1..20 {
    for i in 0..@trips.size {
      trip = @trips[i]
      if trip.slot.first() != hour
          or trip.is_cancelled
          or (trip.asked else trip.driver) is not none {
        continue
      }

      during = @trips.filter(other => other.slot.hours().has_any(trip.slot.hours()))
      line = Who.all.sorted_by(who => @volunteers[who].miles).filter(who => {
        @can_be_asked(who, trip)
          and not trip.passed.has(who)
          and not during.any(other => other.asked == who or other.driver == who)
      })

      @trips[i].asked = line.first()
      @trips[i].deadline = min(@now + 4, hour)
    }
  }
}

// Returns false if the step should be refused.
fn Model.apply(edit self, step: Step) -> Bool {
  if step is :accept(i, _) | :decline(i, _) | :assign(i, _) | :cancel(i) and i >= @trips.size {
    return false
  }

  now = @now
  match step {
    :request(slot, needs_wheelchair) => {
      if slot.after() <= now { return false }
      @trips.push(Trip { slot, needs_wheelchair })
    }
    :wait(hours) => @now += hours * hours
    :accept(i, who) => {
      if @trips[i].asked != who { return @trips[i].driver == who }
      @trips[i] = Trip { ..@trips[i], asked: none, driver: who }
    }
    :decline(i, who) => {
      trip = @trips[i]
      if trip.asked != who and trip.driver != who { return trip.passed.has(who) }
      if trip.slot.after() <= now { return false }
      @trips[i] = Trip { ..trip, asked: none, driver: none }
      @trips[i].passed.add(who)
    }
    :assign(i, who) => {
      trip = copy @trips[i]
      hours = trip.slot.hours()
      if trip.driver is some(driver) { return driver == who and now < trip.slot.after() }
      if trip.is_cancelled or (trip.needs_wheelchair and not @volunteers[who].is_van) {
        return false
      }

      if @trips.any(other => other.driver == who and other.slot.hours().has_any(hours)) {
        return false
      }

      for edit other in @trips {
        if other.asked == who and other.slot.hours().has_any(hours) { other.asked = none }
      }

      @trips[i] = Trip { ..trip, asked: none, driver: who }
    }
    :cancel(i) => @trips[i] = Trip { ..@trips[i], asked: none, driver: none, is_cancelled: true }
    :set_miles(who, miles) => @volunteers[who].miles = miles
    :set_vehicle(who, is_van) => {
      if not is_van and @bookings(who).any(trip => trip.needs_wheelchair) { return false }
      @volunteers[who].is_van = is_van
    }
    :free(who, slot) => @volunteers[who].busy.retain(hour => not slot.hours().has(hour))
    :busy(who, slot) => {
      if @bookings(who).any(trip => trip.slot.hours().has_any(slot.hours())) { return false }
      @volunteers[who].busy.add_all(slot.hours())
    }
  }

  true
}

fn Model.bookings(self, who: Who) -> List<Trip> {
  @trips.filter(trip => trip.driver == who and @now < trip.slot.after())
}

fn Trip.status(self, now: Int) -> Status {
  if @driver is some(who) {
    return if now < @slot.after() { :booked(who.name) } else { :over(who.name) }
  }

  if @asked is some(who) { return :offered(who.name, at(@deadline)) }
  if @is_cancelled { :cancelled } else { :waiting }
}

fn take_step(edit scheme: Scheme, step: Step, now: Moment) {
  match step {
    :request(slot, needs_wheelchair) => {
      needs = if needs_wheelchair { one_wheelchair } else { one_seat }
      hours = between(slot.first(), slot.after())
      _ = scheme.add_ride(request_for("passenger {scheme.rides.size}", hours, needs), now)
    }
    :wait(_) => {}
    :accept(i, who) => scheme.accept(i, who.name, now)
    :decline(i, who) => scheme.decline(i, who.name)
    :assign(i, who) => scheme.assign(i, who.name)
    :cancel(i) => scheme.cancel(i)
    :set_miles(who, miles) => scheme.set_miles(who.name, date_of(at(0)), u16(miles), date_of(now))
    :set_vehicle(who, is_van) =>
      scheme.change_driver(who.name, "01", if is_van { van } else { car })
    :free(who, slot) => scheme.mark_free(who.name, [between(slot.first(), slot.after())])
    :busy(who, slot) => scheme.mark_busy(who.name, [between(slot.first(), slot.after())])
  }
}

// What a driver who has only read their outbox takes a ride's status to be.
fn belief(name: Name, latest: News?) -> Status? {
  match try latest {
    :offer(deadline) => :offered(name, deadline)
    :booked => :booked(name)
    :declined | :expired | :withdrawn | :cancelled => none
  }
}

test "the scheme and the drivers' outboxes agree with a plain model" (
  opening: [(Slot, Bool); 3],
  steps: List<Step>,
) {
  var scheme = scheme_of([("cat", van, 1), ("bob", van, 2), ("ann", car, 1)])
  var model = Model {
    volunteers: Map.of_pairs([
      (Who.ann, Volunteer { miles: 1, is_van: false }),
      (Who.bob, Volunteer { miles: 2, is_van: true }),
      (Who.cat, Volunteer { miles: 1, is_van: true }),
    ]),
  }

  var latest = Map<(Name, Int), News>()

  // All the rides are on the first day, so the steps stop well before any miles cease to be recent.
  for step in opening.map(((slot, wheelchair)) => Step.request(slot, wheelchair)) + steps {
    if model.now > 24 { break }
    is_allowed = model.apply(step)
    model.catch_up()

    var was_allowed = true
    take_step(edit scheme, step, at(model.now)) catch _ { was_allowed = false }
    scheme.catch_up(at(model.now))
    expect was_allowed == is_allowed
    expect scheme.rides.map(ride => ride.status) == model.trips.map(trip => trip.status(model.now))

    for message in scheme.post.unsent { latest[(message.driver, message.ride)] = message.news }
    scheme.mark_sent(Set.of(scheme.post.unsent.map(message => message.number)))
    for i, trip in model.trips {
      for who in Who.all {
        // A driver isn't written to when a ride is over, so this is its status before then.
        truth: Status? = if (trip.asked else trip.driver) == who { trip.status(0) } else { none }
        expect belief(who.name, latest.get((who.name, i))) == truth
      }
    }
  }
}
