import ./examples {
  at, between, car, catch_up_and_send, one_seat, one_wheelchair, request_for, scheme_of, van,
}

fn Scheme.enter(edit self, hours: Span, needs: Room = one_seat) {
  _ = @add_ride(request_for("passenger {@rides.size}", hours, needs), at(0))
  catch_up_and_send(edit self, at(0))
}

test "a ride goes to each driver in order of mileage, and then of name" {
  var scheme = scheme_of([("cat", car, 20), ("ann", car, 30), ("bob", car, 20)])
  scheme.enter(between(50, 52))
  expect scheme.rides[0].status == :offered("bob", at(4))
  catch_up_and_send(edit scheme, at(4) - 1us)
  expect scheme.rides[0].status == :offered("bob", at(4))
  catch_up_and_send(edit scheme, at(4))
  expect scheme.rides[0].status == :offered("cat", at(8))
  catch_up_and_send(edit scheme, at(8))
  expect scheme.rides[0].status == :offered("ann", at(12))
  catch_up_and_send(edit scheme, at(12))
  expect scheme.rides[0].status == :waiting
}

test "after a long idle spell the next driver has a full turn, but not past the pickup" {
  var scheme = scheme_of([("ann", car, 1), ("bob", car, 2), ("cat", car, 3), ("dan", car, 4)])
  scheme.enter(between(50, 52))
  catch_up_and_send(edit scheme, at(40))
  expect scheme.rides[0].status == :offered("bob", at(44))
  catch_up_and_send(edit scheme, at(49))
  expect scheme.rides[0].status == :offered("cat", at(50))
  catch_up_and_send(edit scheme, at(50))
  expect scheme.rides[0].status == :waiting
}

test "a driver needs room, and free hours that cover the whole ride" {
  var scheme = scheme_of([("ann", car, 1), ("bob", van, 2), ("cat", van, 3)])
  scheme.mark_busy("bob", [between(51, 53)], at(0))
  scheme.enter(between(50, 52), one_wheelchair)
  scheme.enter(between(60, 62), Room { seats: 2, wheelchairs: 1 })
  expect scheme.rides.map(ride => ride.status) == [:offered("cat", at(4)), :waiting]
}

test "an open offer holds the driver's time until it runs out" {
  var scheme = scheme_of([("ann", car, 1)])
  scheme.enter(between(50, 53))
  scheme.enter(between(52, 53))
  scheme.enter(between(51, 53))
  scheme.enter(between(53, 54))
  expect scheme.rides.map(ride => ride.holder()) == ["ann", none, none, "ann"]
  catch_up_and_send(edit scheme, at(4))
  expect scheme.rides.map(ride => ride.holder()) == [none, none, "ann", none]
}

test "an offer that no longer suits is withdrawn, and can be made again" {
  var scheme = scheme_of([("ann", van, 1)])
  scheme.enter(between(50, 52), one_wheelchair)
  if each(true, false) {
    scheme.change_driver("ann", "01", car, at(1))
  } else {
    scheme.mark_busy("ann", [between(51, 52)], at(1))
  }

  catch_up_and_send(edit scheme, at(1))
  expect scheme.rides[0].status == :waiting

  scheme.change_driver("ann", "01", van, at(2))
  scheme.mark_free("ann", [between(51, 52)], at(2), clear_busy: true)
  catch_up_and_send(edit scheme, at(2))
  expect scheme.rides[0].status == :offered("ann", at(6))
}

test "an acceptance counts until the deadline, even if nothing has caught up since" {
  var scheme = scheme_of([("ann", car, 1), ("bob", car, 2)])
  scheme.enter(between(50, 52))
  expect scheme.accept(0, "ann", at(4)) fails Refusal.too_late("ann", 0)
  expect scheme.accept(0, "bob", at(1)) fails Refusal.not_offered("bob", 0)
  scheme.accept(0, "ann", at(4) - 1us)
  scheme.accept(0, "ann", at(9))
  catch_up_and_send(edit scheme, at(9))
  expect scheme.rides[0].status == :booked("ann")
}

test "a booking blocks a change of vehicle or hours until it's over" {
  var scheme = scheme_of([("ann", van, 1)])
  scheme.enter(between(50, 52), one_wheelchair)
  scheme.accept(0, "ann", at(1))
  expect scheme.change_driver("ann", "01", car, at(1)) fails Refusal.is_booked("ann", 0)
  expect scheme.mark_busy("ann", [between(1, 2), between(51, 60)], at(1)) fails Refusal.is_booked(
    "ann",
    0,
  )
  expect scheme.drivers["ann"].free.covers(between(0, 100))

  catch_up_and_send(edit scheme, at(52))
  scheme.change_driver("ann", "01", car, at(52))
  expect scheme.decline(0, "ann", at(52)) fails Refusal.is_over(0)
}

test "an offer that was never written doesn't use up the driver's turn" {
  var scheme = scheme_of([("ann", car, 1), ("bob", car, 2)])
  _ = scheme.add_ride(request_for("Jago", between(50, 52), one_seat), at(0))
  scheme.catch_up(at(0))
  scheme.catch_up(at(10))
  expect scheme.rides[0].status == :offered("ann", at(14))
  expect scheme.post.unsent.map(message => message.news) == [:offer(at(14))]
  scheme.catch_up(at(50))
  expect scheme.post.unsent.map(message => message.news) == [:expired]
}

test "real miles go with the driver, and the estimate stays" {
  var scheme = scheme_of([("ann", car, 1), ("bob", car, 2)])
  scheme.enter(between(50, 52))
  scheme.set_estimate(0, 40)
  scheme.accept(0, "ann", at(1))
  catch_up_and_send(edit scheme, at(52))
  expect scheme.set_real_miles(0, 22, at(52)) == "ann"
  expect scheme.rides[0].real_miles == 22

  // The last two need the clock to have been put back.
  match each(0..3) {
    0 => scheme.cancel(0, at(52), not_driven: true)
    1 => scheme.cancel(0, at(2), not_driven: false)
    else => scheme.decline(0, "ann", at(2))
  }

  expect scheme.rides[0].real_miles is none and scheme.rides[0].estimate == 40
}

test "twenty rides that are offered at once are shared, by pickup and then number" {
  names: List<Name> = ["ann", "bob", "cat", "dan", "eve", "fay"]
  var scheme = scheme_of(names.map(name => (name, car, u16(0))))

  // They're entered latest first, two for each pickup.
  for number in 0..20 {
    hour = 60 - number / 2
    _ = scheme.add_ride(
      request_for("passenger {number}", between(hour, hour + 1), one_seat),
      at(0),
      40,
    )
  }

  scheme.catch_up(at(0))
  for turn in 0..20 {
    expect scheme.rides[18 - turn / 2 * 2 + turn % 2].asked() == names[turn % 6]
  }
}
