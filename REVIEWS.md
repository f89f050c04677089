# Reviews

## 2027-01-07, after `move` was added (041c6f9)
One small bug was found. Nothing that was tried broke a rule that must always hold.

### What was tried
All of it was on the built program. Days were made to pass by shifting the saved dates.
- Moves of offered and booked rides: onto busy hours, another booking, hours that have begun or ended,
  and with a broken outbox.
- 6,000 random commands, a fifth of them moves, as days went forward and back. Each driver's last letter
  always agreed with the saved ride and its hours, and the statements' totals were right.
- The years 0000 and 9999, both changes of the clocks, huge answer times, badly written numbers and
  options, and odd names.
- A kill at each of a request's saves, closed and full output, a group's folder, a scheme.json that was
  cut short, empty, doubled or restored, and the folder replaced while a command waited.
- The project's own race and large scheme. No command took over 0.3 s.

### Bugs
1. **Two passengers whose names differ only by a vowel sign are taken for one.** It needs a script such
   as Devanagari, so it will be rare. These are Kamal and Kamala:
   ```sh
   rides request 2027-01-21 10:00-11:00 --passenger कमल --phone 01 --from Paul --to Truro
   rides request 2027-01-21 10:00-11:00 --passenger कमला --phone 02 --from Paul --to Hayle
   ```
   The second should be entered as ride 2, as it is when the names are in Latin letters. NOTES.md only
   refuses the same passenger, and only sets aside capitals, spaces and punctuation. The program exits 1
   with "that journey is already entered, as ride 1". A `move` of her ride to those hours does the same.

### For the owner to decide
Each was seen, and could hurt someone, but breaks no written rule. The worst are first.
1. **The call list doesn't give a moved booking's new hours.** Book ann, break her outbox, and move the
   ride. `calls` says to tell her "Ride 1 is yours. The passenger is Jago (07).", which she knows
   already. It doesn't say that the ride has moved, or to when.
2. **An answer to the old offer counts for the new hours.** Offer ann a ride on Wednesday, and move it
   to Thursday, so that she is asked again. Her yes to Wednesday, entered now, books her for Thursday.
   Her no to Wednesday costs her the turn for Thursday.
3. **Letters after a move don't say that it moved.** A withdrawal says "Please don't drive it" above
   hours that the driver was never offered, which can be the very hours of another ride that they're
   booked for. A new booking is the old letter with another `When:` line.
4. **A wrong clock can leave a wheelchair passenger with an unsuitable car.** While the clock has bob's
   ride over, `change-driver bob --wheelchairs 0` is taken. Once it's put right he is still booked,
   `calls` says that no rides need a call, and `move` sends him a new booking for that ride.
5. **A stand-in driver can't be paid.** If ann was booked but bob drove, `assign` and `decline` are
   refused once the ride is over. After `cancel --not-driven` it can't be entered again, as it's past.
6. **An offer that's made under a wrong clock keeps that clock's deadline.** With the clock 14 days
   ahead, ann's offer runs out and bob is asked. Once it's put right, ann is too late, bob has 14 days
   to answer, and the ride isn't on the call list. README.md only warns of ann's part.
7. **A journey is recognized by its spelling alone.** "Jago" and "Mrs Jago", or "Siân" and "Sian", with
   the same phone, places and hours, are offered to two drivers. Two people who are both entered as
   "Jago" from Zennor are taken for one, even with different phones and destinations.
8. **A move onto the driver's other booking is refused,** though the ticket lists no such refusal. This
   is the open question in NOTES.md.
9. **Restoring an old scheme.json reuses ride and letter numbers.** A new ride 2's offer overwrote the
   lost ride 2's, which was still in the outbox. The drivers of lost rides aren't told.
10. **The smaller gaps that README.md and NOTES.md name are as they say.** A ride stays with a driver
    whose outbox is broken, while another is "not asked". After a kill just as an offer is written, a
    late acceptance counts. A journey that's entered by `miles` too counts twice. A name in `--from` goes
    to every driver who is asked. A driver is offered rides in two places with no time between them.
