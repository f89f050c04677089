# Notes

## Open questions about the spec
None.

## Rules that must always hold
1. A ride never has two drivers, even when a late acceptance races with the next offer.
2. Nobody is offered or booked for a ride that overlaps their commitments.
3. Nobody is offered or booked for a ride that needs wheelchair room or seats that they lack. A booking
   is kept, though, if its room went while a wrong clock had it over.
4. Each offer goes to the suitable driver with the least recent mileage at that moment, counting offers
   just made.
5. No ride is forgotten. Until it is cancelled, it has a driver, is on offer or is on the call list.
6. A crash or a second command at the same moment loses nothing that was reported as done, and no
   driver is told something that wasn't saved.
7. A driver can't give up room that their coming ride needs, whatever the clock said earlier.
8. Nobody is offered a ride that overlaps their busy hours, in whatever order `busy` and `free` were
   entered. Only `--clear-busy` removes busy hours.
9. A ride that's over keeps its driver, unless it's cancelled with `--not-driven`.
10. A ride's miles count once at most, and only for the driver who has it or its offer now.
11. A statement pays just the real miles of its rides. Splitting its dates between two statements pays
    each driver the same in all.
12. A move changes nothing that was entered for a ride but its hours.
13. Whoever had a ride or its offer is written to when it moves.
14. A driver is never given a moved ride's hours, by letter or by the call list's "Tell" entry, without
    being told that it has moved.
15. Every ride in a statement's period that has a driver appears on it exactly once, either under its
    driver or as not over yet.

## Other rules
- A driver is suitable if their free hours cover the whole ride, they have the room, they have no
  overlapping busy hours, offer or booking, and they haven't declined that ride or let its offer run out
  since it last moved.
- Recent mileage is what `miles` entered for the last 28 days, today included, plus each ride that the
  driver is booked for, drove or holds the offer of, if its pickup date is in those days or any time
  ahead. A ride counts its real figure, else its estimate, else nothing.
- `drivers`, `miles` and the call list use that same mileage. So on the call list, a ride counts against
  the driver who holds its offer.
- A tie in mileage goes to the first by name. Miles entered later don't move an open offer.
- Entering miles for a day replaces that day's figure. A future day is refused.
- When several rides need a driver, the earliest pickup has the first pick, and then the lowest number.
- Miles are whole, from 0 to 65535. A ride's are for the driver's round trip. One prints as `1 mile`.
- `request --miles` gives an estimate, and `estimate` sets or replaces it, unless the ride is cancelled.
  Offers and bookings give the estimate as it is when they're written. Other letters don't give it.
- `drove` sets or replaces the real figure, only for a ride that has a driver and is over. If the ride
  loses that driver, the real figure goes too, and the estimate stays.
- Neither `estimate` nor `drove` moves an open offer or sends a message.
- After its `Drove` lines, `driver` lists each counted ride that has a figure, by pickup and then number.
- `statement` lists the rides that have a driver and are over, with a pickup on its dates or between
  them, in UK time. An overnight ride belongs to its pickup date. Drivers are in name order, leaving out
  those with no such ride, and rides go by pickup and then number. LAST before FIRST exits 2.
- A statement pays 45p a mile, or `--pence` from 0 to 1000, exactly. A ride with no real figure says
  `MILES NEEDED`, even with an estimate. What `miles` entered doesn't appear. Numbers have no thousands
  separators.
- After its total, a statement has a `NOT OVER YET` line for each ride with a pickup in its period that
  isn't cancelled and whose hours haven't ended, with or without a driver. They go by pickup and then
  number, and make no difference to the figures or the exit code.
- One ride may start as another ends. No travel time is added between them.
- A wheelchair passenger takes no seat. A companion needs `--seats 1` as well.
- `--seats 0` is taken without a wheelchair, as for an errand, and any driver can be asked.
- A driver has four hours to answer, unless the scheme is set up with another time, and never past the
  pickup. The hours run through the night too.
- An offer runs out at its deadline exactly. An acceptance is timed when it gets the lock.
- A late acceptance doesn't count, even if nobody else has the ride. But after a crash or a failed save
  just as an offer is written, it counts as unwritten, and the next command gives it a new deadline.
- The next driver's time starts when they are asked, however long ago the last offer ran out.
- A driver's time doesn't run while their offer can't be written. The ride stays with them, and on the
  call list, until the pickup.
- Every command tries driverless rides again, until their pickup time.
- The call list also has rides still on offer within 24 hours of the pickup, missed rides until they
  are cancelled or assigned, and messages that can't be written.
- A driver can decline a ride that they accepted, until its hours are over. It then goes on in turn.
- `cancel` is refused for a ride that's over, and nobody is written to. With `--not-driven` it's
  cancelled like any other. The option makes no difference to other rides, missed ones included.
- `assign` ignores free hours, busy hours and earlier refusals, and withdraws any offers in its way. The
  busy hours stay recorded.
- `move` keeps a booked ride's driver, whatever their free and busy hours, and sends them a new booking.
  It withdraws their offers of other rides at the new hours, which go on in turn.
- A moved ride with no driver, even a missed one, is offered afresh, under its old number. Any open offer
  is withdrawn. If that driver is asked again at once, the new offer is their only letter about it.
- `move` is refused for a ride that's unknown, cancelled or over, then for hours that a request would be
  refused, leaving the ride itself aside, and then if its driver has another ride in those hours.
- A move to the hours that a ride has already changes nothing and sends nothing. It's still refused if
  the ride is cancelled or over, or if a request would be.
- A letter gives the ride's hours as they are when it's written. Once the ride has moved, every letter
  about it, to any driver, has a `Moved from:` line straight after `When:`, with the hours before the
  latest move. A refused move, or one to the same hours, doesn't count.
- Each "Tell" entry on the call list ends with its letter's `When:` line and any `Moved from:` line,
  indented by two spaces.
- When a moved ride's offer can't be written, the call list gives its new hours without saying that it
  moved. The letter has the `Moved from:` line once it's written.
- An acceptance or a refusal that's entered after a move is taken to be for the new hours.
- Busy hours are remembered, whether or not they were free. Those that touch or overlap join into one
  stretch. A refused `busy` records nothing.
- `busy` and `free`, even with `--clear-busy`, are refused and record nothing if all the hours given have
  ended, counting every repeat. If any haven't, those that have are recorded too. An unknown driver is
  reported first.
- `free` leaves busy hours busy and frees the rest. It prints each whole stretch that overlaps the hours
  given, once, earliest first. With `--clear-busy` it frees all the hours given, with their repeats.
- `driver` lists the busy stretches that haven't ended, earliest first, after the free hours.
- Entering busy hours or changing a vehicle withdraws the offers that no longer suit. It's refused if a
  booking would no longer suit.
- A request is refused if its hours have passed, or if the same passenger already has an overlapping
  ride from the same place, even with another phone number. To change a ride's passenger, phone, places
  or needs, cancel it and enter it again.
- Capitals, spaces, punctuation, symbols and invisible marks make no difference to a name or a place, and
  ı, i, I and İ are one letter. Any other accent or vowel sign is part of the spelling, however it was
  typed, and so is a numeral such as ½ or Ⅱ. That goes for `move` too.
- Hours that pass midnight are written as 22:00-01:00+1. They can't start or end in the hour that
  the clocks skip or repeat. `--days` and `--weeks` each go up to a year.
- Only the booked driver is told the passenger's name and phone number.
- A message that is overtaken before it's written is dropped. After a crash, one may be written twice.
- The program only writes to outboxes. Something else passes the messages on, and empties them.
- An outbox has to be a real folder. Symbolic links inside the scheme's folder aren't followed.
- No command runs until what's overdue has been saved, so a full disk can stop the day sheet.
- A command waits for the lock for as long as it takes. After 10 seconds it says on standard error what
  it's waiting for.
- A saved scheme that breaks a rule, as after an edit by hand, isn't repaired. Every command that reads
  it stops with exit code 3 until it's mended.
- A ride with a driver is over only while the present clock says that its hours have ended. Otherwise
  every command treats it as a coming booking.
- A driver who gave up a ride's room while a wrong clock had it over keeps the ride until they decline.
  They can't give up any more of what it needs, but their other details can be changed. The ride stays
  off the call list.
- A ride that was only over by a wrong clock can be moved. It keeps its driver, even one whose room went,
  and any real miles.
