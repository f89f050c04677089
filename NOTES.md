# Notes

## Open questions about the spec
None.

## Rules that must always hold
1. A ride never has two drivers, even when a late acceptance races with the next offer.
2. Nobody is offered or booked for a ride that overlaps their other offers or rides, or offered one that
   overlaps their busy hours, in whatever order `busy` and `free` were entered. Only `--clear-busy`
   removes busy hours.
3. Nobody is offered or booked for a ride that needs wheelchair room or seats that they lack, and a driver
   can't give up room that their coming ride needs, whatever the clock said earlier. A booking is kept,
   though, if its room went while a wrong clock had it over.
4. Each offer goes to the suitable driver with the least recent mileage at that moment, counting offers
   just made. A ride's miles count once at most, and only for the driver who has it or its offer now.
5. No ride is forgotten. Until it is cancelled, it has a driver, is on offer or is on the call list. A ride
   that's over keeps its driver, unless it's cancelled with `--not-driven`.
6. A crash or a second command at the same moment loses nothing that was reported as done, and no
   driver is told something that wasn't saved.
7. A move changes nothing that was entered for a ride but its hours, and whoever had the ride or its offer
   is written to. No letter or "Tell" entry gives a moved ride's hours without saying that it has moved.
8. A statement pays just the real miles of its rides, so splitting its dates between two statements pays
   each driver the same in all. Every ride in its period that has a driver appears on it exactly once,
   either under its driver or as not over yet.

## Other rules
These are the ones that neither SPEC.md nor README.md gives.

**Drivers**
- Busy hours are remembered, whether or not they were free, and those that touch or overlap join into one
  stretch. `free` prints each whole busy stretch that it leaves in the hours given, once, earliest first.
- `busy` and `free` are refused, and record nothing, if the driver is unknown or else if all the hours given
  have ended, counting every repeat. If any haven't, those that have are recorded too.
- Entering busy hours or changing a vehicle withdraws the offers that no longer suit. It's refused, and
  records nothing, if a booking would no longer suit.
- `driver` lists recent `miles` entries, each counted ride that has a figure, and then the free and the busy
  stretches that haven't ended. Each list is earliest first.

**Requests**
- A request is refused if its hours have passed, or if the same passenger already has an overlapping
  ride from the same place, even with another phone number. To change a ride's passenger, phone, places
  or needs, cancel it and enter it again.
- Symbols and invisible marks make no difference to a name or a place, and ı, i, I and İ are one letter. Any
  other accent or vowel sign is part of the spelling, however it was typed, and so is a numeral such as ½ or Ⅱ.
- A wheelchair passenger takes no seat, so a companion needs `--seats 1` as well. `--seats 0` is taken
  without a wheelchair, as for an errand, and any driver can be asked.
- One ride may start as another ends. No travel time is added between them.
- Hours that pass midnight are written as 22:00-01:00+1. They can't start or end in the hour that
  the clocks skip or repeat. `--days` and `--weeks` each go up to a year.

**Offers and bookings**
- A driver has had their turn at a ride if they declined it, or let its offer run out, since it last moved.
- A tie in mileage goes to the first driver by name, and a tie in pickup to the lowest ride number. Miles
  that are entered later, of any kind, don't move an open offer or send a letter.
- The answer time is four hours by default. It runs through the night too, and from when the driver is
  asked, however long ago the last offer ran out.
- An acceptance is timed when it gets the lock. A late one doesn't count, even if nobody else has the ride.
- A driver's time doesn't run while their offer can't be written, and the ride stays with them until the
  pickup. After a crash or a failed save just as an offer is written, it counts as unwritten, and the next
  command gives it a new deadline.
- A driver can decline a ride that they accepted, until it's over. It then goes on in turn.
- `assign` ignores free hours, busy hours and earlier refusals, and withdraws any offers in its way.

**Moves**
- `move` is refused for a ride that's unknown, cancelled or over, then for hours that a request would be
  refused, leaving the ride itself aside, and then if its driver is booked for another ride in those hours.
  Otherwise, a move to the hours that the ride has already changes nothing and sends nothing.
- A move withdraws any open offer of the ride, or its driver's offers of other rides in the new hours. A
  missed ride is offered afresh too. A driver who is asked again at once gets just the new offer.
- Once a ride has moved, each letter about it has a `Moved from:` line straight after `When:`, with the
  hours before the latest move that changed them.

**Miles and statements**
- Recent mileage is what `miles` entered for the last 28 days, today included, plus each ride that the
  driver has or holds the offer of, if its pickup date is in those days or any time ahead. A ride counts
  its real miles, else its estimate, else nothing. `drivers`, `miles` and the call list all use that figure.
- Miles are whole, from 0 to 65535, and one prints as `1 mile`. `miles` refuses a future day.
- `estimate` sets or replaces the estimate, unless the ride is cancelled. `drove` sets or replaces the real
  miles, only for a ride that's over. If the ride loses that driver, the real miles go, and the estimate stays.
- A statement's period has the rides whose pickup is on its dates or between them, even overnight ones.
  LAST before FIRST exits 2, and `--pence` is from 0 to 1000.
- It lists drivers by name, leaving out those who drove none of its rides, and rides by pickup and then
  number. A ride with no real miles says `MILES NEEDED`, even with an estimate. Numbers have no thousands
  separators.
- After its total, it has a `NOT OVER YET` line for each of its rides that isn't cancelled and whose hours
  haven't ended, with or without a driver.

**The call list and letters**
- The call list has, earliest first, the rides with no driver or offer, even missed ones, and those whose offer
  can't be written or is still open within 24 hours of the pickup. The drivers to try are those who have the
  room, haven't declined and have no clashing booking, even if they're busy, least mileage first.
- Any other letter that can't be written gets a "Tell" entry there, which ends with the letter's `When:` line
  and any `Moved from:` line, indented by two spaces.
- A letter gives the ride's hours as they are when it's written. Only an offer or a booking gives the estimate.
- A letter that is overtaken before it's written is dropped. After a crash, one may be written twice.

**The clock and the saved scheme**
- A ride is over only while the present clock says so. One that was only over by a wrong clock is a coming
  booking, and can be moved, with its driver and any real miles. If its room went meanwhile, the driver can't
  give up any more of what it needs, but their other details can be changed.
- No command runs until what's overdue has been saved, so a full disk can stop the day sheet.
- A command waits for the lock for as long as it takes. After 10 seconds it says on standard error what
  it's waiting for.
- An outbox has to be a real folder. Symbolic links inside the scheme's folder aren't followed.
- Until it's mended by hand, every command stops with exit code 3 if the scheme has overlapping rides, a
  driver without the room, an offer outside free hours or in busy ones, hours out of order, a ride held by an
  unknown driver, real miles with no driver, an untrue or wrongly numbered unsent letter, or a letter number
  so large that they could run out. A booking is *archived* once a command has run after its hours, and is
  then no longer checked for room, or against other archived ones.
- A scheme from before there were busy hours, miles on rides or `Moved from:` lines opens with none.
