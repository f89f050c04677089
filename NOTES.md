# Notes

## Open questions about the spec
- **What is "recent mileage"?** Here it is the miles that coordinators have entered for the last
  28 days, today included. Accepting a ride adds none by itself, so a driver stays first in line
  until their miles are entered.
- **How long does a driver have to answer?** Four hours, unless the scheme is set up with another
  time, and never past the pickup. The hours run through the night too.
- **Does a late acceptance count if nobody else has taken the ride?** Here it never does. A
  coordinator can still book that driver by hand.
- **Is an unanswered offer a commitment?** Here it is, so that a driver can accept all that they
  have been offered.
- **Who empties an outbox?** Something else. The program only writes text files there.

## Rules that must always hold
1. A ride never has two drivers, even when a late acceptance races with the next offer.
2. Nobody is offered or booked for a ride that overlaps their commitments.
3. Nobody is offered or booked for a ride that needs wheelchair room or seats that they lack.
4. Among suitable drivers, the one with the least recent mileage is asked first.
5. No ride is forgotten. Until it is cancelled, it has a driver, is on offer or is on the call list.
6. A crash or a second command at the same moment loses nothing that was reported as done, and no
   driver is told something that wasn't saved.
