# Reviews

## 2027-01-07, after `move` was added (041c6f9)
One small bug was found. Nothing that was tried broke a rule that must always hold.

### What was tried
All of it was on the built program. Days were made to pass by shifting the saved dates.
- Moves of offered and booked rides: onto busy hours, another booking, hours that have begun or ended,
  and with a broken outbox.
- 6,000 random commands, a fifth of them moves, as days went forward and back. Each driver's last letter
  always agreed with the saved ride and its hours, and the statements' totals were right.
- The years 0000 and 9999, both changes of the clocks, huge answer times, badly written numbers and
  options, and odd names.
- A kill at each of a request's saves, closed and full output, a group's folder, a scheme.json that was
  cut short, empty, doubled or restored, and the folder replaced while a command waited.
- The project's own race and large scheme. No command took over 0.3 s.

### Bugs
1. **Two passengers whose names differ only by a vowel sign are taken for one.** It needs a script such
   as Devanagari, so it will be rare. These are Kamal and Kamala:
   ```sh
   rides request 2027-01-21 10:00-11:00 --passenger कमल --phone 01 --from Paul --to Truro
   rides request 2027-01-21 10:00-11:00 --passenger कमला --phone 02 --from Paul --to Hayle
   ```
   The second should be entered as ride 2, as it is when the names are in Latin letters. NOTES.md only
   refuses the same passenger, and only sets aside capitals, spaces and punctuation. The program exits 1
   with "that journey is already entered, as ride 1". A `move` of her ride to those hours does the same.

### For the owner to decide
Each was seen, and could hurt someone, but breaks no written rule. The worst are first.
1. **The call list doesn't give a moved booking's new hours.** Book ann, break her outbox, and move the
   ride. `calls` says to tell her "Ride 1 is yours. The passenger is Jago (07).", which she knows
   already. It doesn't say that the ride has moved, or to when.
2. **An answer to the old offer counts for the new hours.** Offer ann a ride on Wednesday, and move it
   to Thursday, so that she is asked again. Her yes to Wednesday, entered now, books her for Thursday.
   Her no to Wednesday costs her the turn for Thursday.
3. **Letters after a move don't say that it moved.** A withdrawal says "Please don't drive it" above
   hours that the driver was never offered, which can be the very hours of another ride that they're
   booked for. A new booking is the old letter with another `When:` line.
4. **A wrong clock can leave a wheelchair passenger with an unsuitable car.** While the clock has bob's
   ride over, `change-driver bob --wheelchairs 0` is taken. Once it's put right he is still booked,
   `calls` says that no rides need a call, and `move` sends him a new booking for that ride.
5. **A stand-in driver can't be paid.** If ann was booked but bob drove, `assign` and `decline` are
   refused once the ride is over. After `cancel --not-driven` it can't be entered again, as it's past.
6. **An offer that's made under a wrong clock keeps that clock's deadline.** With the clock 14 days
   ahead, ann's offer runs out and bob is asked. Once it's put right, ann is too late, bob has 14 days
   to answer, and the ride isn't on the call list. README.md only warns of ann's part.
7. **A journey is recognized by its spelling alone.** "Jago" and "Mrs Jago", or "Siân" and "Sian", with
   the same phone, places and hours, are offered to two drivers. Two people who are both entered as
   "Jago" from Zennor are taken for one, even with different phones and destinations.
8. **A move onto the driver's other booking is refused,** though the ticket lists no such refusal. This
   is the open question in NOTES.md.
9. **Restoring an old scheme.json reuses ride and letter numbers.** A new ride 2's offer overwrote the
   lost ride 2's, which was still in the outbox. The drivers of lost rides aren't told.
10. **The smaller gaps that README.md and NOTES.md name are as they say.** A ride stays with a driver
    whose outbox is broken, while another is "not asked". After a kill just as an offer is written, a
    late acceptance counts. A journey that's entered by `miles` too counts twice. A name in `--from` goes
    to every driver who is asked. A driver is offered rides in two places with no time between them.

## 2027-01-07, a second review of the same program (54e8fd7)
It looked where the one above didn't, and found one more small bug. Nothing that was tried broke a rule
that must always hold. The code hasn't changed, so the findings above still stand.

### What was tried
All of it was on the built program. Time was made to pass by giving it a false clock, under a tracer.
- 30,000 random commands against a new model of the rules in NOTES.md, comparing each exit code, all
  standard output and every letter. They ran at deadlines and a millisecond before, across midnight, both
  changes of the clocks, New Year and a leap day, with broken outboxes and foreign TZ settings. All agreed.
- Schemes that four earlier versions saved after random commands, some under wrong clocks. Each opened,
  with the same day sheets and mileage, and went on working.
- A disk error, Ctrl-C or a hang-up at each system call of a `move`, `decline`, `cancel` and `assign`, in
  3,888 runs. Each was done or not done, and repeating it left the right rides and letters.
- Outboxes emptied and removed while 200 requests were entered. Each offer arrived once.
- Odd folder names, hard links, one scheme inside another, and odd text from entry to letter and sheet.
- 5,000 coming rides and 30,000 past ones. Writing all the offers took 4.6 s, and no other command took 3 s.

Two real logins still haven't been tried.

### Bugs
1. **A name with a dotless ı isn't recognized in capitals, so one journey gets two drivers.** It needs a
   name such as this Turkish one, typed both ways, so it will be rare. With ann and bob both free:
   ```sh
   rides request 2027-01-21 10:00-11:00 --passenger 'Mrs Yılmaz' --phone 07 --from Paul --to Truro
   rides request 2027-01-21 10:00-11:00 --passenger 'MRS YILMAZ' --phone 07 --from Paul --to Truro
   ```
   The second should exit 1 with "that journey is already entered, as ride 1", since NOTES.md says that
   capitals make no difference to a name. It does for Łukasz and ŁUKASZ, and for Strauß and STRAUSS. The
   program enters ride 2 and offers it to bob. Both drivers can accept, and both are on the day sheet.

### For the owner to decide
Each was seen, and could hurt someone, but breaks no written rule. The worst are first.
1. **A driver isn't paid for a wasted journey.** Ann's ride is 10:00-12:00, and at 10:30 the passenger
   isn't in. Once it's cancelled, `drove` says that it "hasn't been driven", and no statement has it. The
   same refusal comes if the hospital sends them home and the ride is moved to next week.
2. **A ride can fall between two statements.** January's, printed at 17:00 on the 31st, leaves out that
   evening's booked ride with no warning. February's leaves it out too. Only reprinting January's shows it.
3. **Busy hours in the past are taken without a warning.** In January 2027, `busy ann 2026-01-21
   09:00-17:00` exits 0, `driver` doesn't list it, and ann is offered a ride on 2027-01-21. `request`
   would refuse the same slip.
4. **The call list doesn't say who is busy.** Ann lets an offer run out, and is then entered as busy for
   those hours. `calls` says "Try ann (01): didn't answer", and `assign` books her without a warning.
   Another busy driver is only "not listed as free".
5. **A clock that's behind does harm too,** and README.md only warns of one that's ahead. With the clock
   at 2000, bob was offered yesterday's missed ride, and a new ride with a deadline in 2000. He lost that
   turn once it was put right. A plain `cancel` also took a driven ride's 40 miles off the statement.
6. **Correcting a driver's phone sends nothing again.** The offer in ann's outbox keeps the wrong number.
   It runs out, and her first letter with the right number says that she has lost the ride.
7. **A turn can pass overnight.** An offer that's made at 22:00 runs out at 02:00. Ann's yes at 08:00 is
   too late, though the ride is two weeks off and nobody else had been asked until then.
8. **A second `miles` for a day replaces the first without saying so.** Errands of 30 and 5 miles count
   as 5, which can change who is asked first.
9. **Moving a ride whose offer is overdue first offers the old time to the next driver.** One `move` wrote
   bob an offer for Thursday and then a withdrawal for Friday, and asked ann again.
