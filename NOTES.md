# Notes

## Open questions about the spec
- **What is "recent mileage"?** Here it is the miles that coordinators have entered for the last
  28 days, today included. Accepting a ride adds none by itself, so a driver stays first in line
  until their miles are entered. A second figure for a day replaces the first, and isn't added to it.
- **How long does a driver have to answer?** Four hours, unless the scheme is set up with another
  time, and never past the pickup. The hours run through the night too.
- **Does a late acceptance count if nobody else has taken the ride?** Here it doesn't, but a
  coordinator can still book that driver by hand. The exception is a crash or a failed save just after
  the offer is written. It then counts as unwritten, so the next command gives it a new deadline.
- **Is an unanswered offer a commitment?** Here it is, so that a driver can accept all that they
  have been offered.
- **Who empties an outbox?** Something else. The program only writes text files there.
- **Should a broken outbox cost its driver their turn?** Here the ride stays with them, and on the call
  list, until the pickup. It could go to the next driver instead.
- **Can a ride that's over be cancelled?** Here it can, as the only way to correct the record. So a
  mistyped number erases who drove it, and writes to them. It could be refused, as `decline` is.
- **Is `busy` a commitment?** Here it only takes free hours back, so a later `free` that covers the
  same time undoes it without a word. It could stand until it's removed by itself.
- **Can a ride need no room?** Here `--seats 0` is taken without a wheelchair, as for an errand, and any
  driver can be asked. Refusing it would catch a forgotten `--wheelchairs`.
- **Can two passengers share a name and a place?** Here the second is refused if their hours overlap,
  even with another phone number, until the name or the place is typed more fully.
- **Should the day sheet print when the disk is full?** Here no command runs until what's overdue has
  been saved. It could print the last saved state with a warning.
- **How long should a command wait for the lock?** Here it waits silently for as long as it takes, so a
  command that's suspended while it has the lock stops everyone. It could give up with exit code 3.

## Rules that must always hold
1. A ride never has two drivers, even when a late acceptance races with the next offer.
2. Nobody is offered or booked for a ride that overlaps their commitments.
3. Nobody is offered or booked for a ride that needs wheelchair room or seats that they lack.
4. Among suitable drivers, the one with the least recent mileage is asked first.
5. No ride is forgotten. Until it is cancelled, it has a driver, is on offer or is on the call list.
6. A crash or a second command at the same moment loses nothing that was reported as done, and no
   driver is told something that wasn't saved.
7. A driver can't give up room that their coming ride needs, whatever the clock said earlier.

## Other rules
- A driver is suitable if their free hours cover the whole ride, they have the room, they have no
  overlapping offer or booking, and they haven't declined that ride or let its offer run out.
- A tie in mileage goes to the first by name. Miles entered later don't move an open offer.
- Entering miles for a day replaces that day's figure. A future day is refused.
- When several rides need a driver, the earliest pickup has the first pick.
- One ride may start as another ends. No travel time is added between them.
- A wheelchair passenger takes no seat. A companion needs `--seats 1` as well.
- An offer runs out at its deadline exactly. An acceptance is timed when it gets the lock.
- The next driver's time starts when they are asked, however long ago the last offer ran out.
- A driver's time doesn't run while their offer can't be written. The ride is on the call list then.
- Every command tries driverless rides again, until their pickup time.
- The call list also has rides still on offer within 24 hours of the pickup, missed rides until they
  are cancelled or assigned, and messages that can't be written.
- A driver can decline a ride that they accepted, until its hours are over. It then goes on in turn.
- `assign` ignores free hours and earlier refusals, and withdraws any offers in its way.
- Taking hours back or changing a vehicle withdraws the offers that no longer suit. It's refused if a
  booking would no longer suit.
- A request is refused if its hours have passed, or if the same passenger already has an overlapping
  ride from the same place. Capitals, spaces and punctuation make no difference to either. To change a
  ride, cancel it and enter it again.
- Hours that pass midnight are written as 22:00-01:00+1. They can't start or end in the hour that
  the clocks skip or repeat. `--days` and `--weeks` each go up to a year.
- Only the booked driver is told the passenger's name and phone number.
- A message that is overtaken before it's written is dropped. After a crash, one may be written twice.
- An outbox has to be a real folder. Symbolic links inside the scheme's folder aren't followed.
- A saved scheme that breaks a rule, as after an edit by hand, isn't repaired. Every command that reads
  it stops with exit code 3 until it's mended.
- A ride with a driver is over only while the present clock says that its hours have ended. Otherwise
  every command treats it as a coming booking.
- A driver who gave up a ride's room while a wrong clock had it over keeps the ride until they decline.
  They can't give up any more of what it needs, but their other details can be changed.
