# rides

Offers each village ride to one volunteer driver after another, least recent mileage first. There is
no background service: every command locks the scheme's folder, moves overdue offers on, and then
does its own work. It prints a day sheet, a list of the rides that need a phone call, and a mileage
statement.

## Running it
`stet build` makes the program, as tmp/main. Put it on your PATH as `rides`.

```sh
export RIDES_DIR=$HOME/village-rides    # or pass --dir
day=$(date -d '+3 days' +%F)            # dates are YYYY-MM-DD, and times are UK time
rides init --answer-time 4h

rides add-driver ann --phone '01736 000001' --seats 3
rides add-driver bob --phone '01736 000002' --seats 2 --wheelchairs 1
rides free ann $day 09:00-17:00 --weeks 4
rides free bob $day 09:00-13:00
rides miles bob $(date +%F) 25          # driving that wasn't on a ride

# The hours are all the time that the driver is needed, including the way home.
rides request $day 10:00-12:00 --passenger 'Mrs Jago' --phone '01736 000003' --from Zennor --to Truro --miles 40
cat $RIDES_DIR/outbox/ann/*             # ann has driven least, so she is asked first
rides decline 1 ann                     # it goes to bob
rides accept 1 bob

rides request $day 14:00-15:00 --passenger 'Mr Kitto' --phone '01736 000004' --from Paul --to Hayle --wheelchairs 1
rides calls                             # only bob has the room, and he isn't listed as free
rides assign 2 bob                      # he said yes on the phone
rides estimate 2 15                     # for the driver's round trip, as --miles is
rides move 2 $day 15:00-16:00           # the appointment changed, and bob has agreed
rides sheet $day

# Once a ride is over, enter its real miles. Only those are paid.
rides drove 1 43
rides statement $day $day               # at 45p a mile, or give --pence
```

A ride's miles count toward the recent mileage of whoever has it or its offer. `rides miles` is for
driving that isn't on a ride, and adds to them. **Don't enter a journey both ways,** or it counts twice.
If a ride's miles are already in a day's figure, take them out when you give the ride its own.

If a statement ends with `NOT OVER YET` lines, **print it again once those rides are over.** It doesn't
pay them yet, and the next period's never will.

`rides expire` only catches up. `rides --help` has the rest: `busy`, `cancel`, `change-driver`,
`driver` and `drivers`. NOTES.md has the finer rules.

`rides move RIDE DATE HOURS` gives a ride new hours, under the same number. **Ring a booked driver
first:** they keep the ride even if they aren't free then, and get a new booking letter. Their offers of
other rides in those hours are withdrawn, but if they're booked for another ride then, the move is refused
until they decline one of the two. A ride with no driver is offered afresh. Either way, earlier refusals
and unanswered offers are forgotten. From then on, each letter about the ride has a `Moved from:` line,
with its hours before the latest move.

An `accept` or `decline` that's entered after a move counts for the new hours, even if the driver was
answering the old offer. **Check which hours they meant** before you enter it.

A journey that's entered twice is refused, but **it's recognized by spelling alone.** "Jago" and "Mrs Jago"
are two people, and so are "Siân" and "Sian". Capitals, spaces and punctuation make no difference.

Enter a driver's own appointment with `rides busy`. It stands until `rides free` is given `--clear-busy`.
Both commands refuse hours that have all ended, such as those with last year's date.
A ride that's over keeps its driver on the record, and `rides cancel` refuses it without `--not-driven`.

If coordinators have their own logins, give them a group, and make its folder with `install -d -m
2770 -g GROUP FOLDER` before `rides init`. What the program makes there is for that group alone,
whatever the umask or default ACL. A file that exists already keeps its permissions. Messages are text
files in outbox/DRIVER/, which can be removed once passed on.

If a command runs with the clock ahead, bookings carry on as before once it's put right. But offers that
ran out under the wrong clock stay run out: those drivers aren't asked again, and need `assign`. And
while that clock says that a ride is over, its driver can give up the room or the hours for it. They
stay on the day sheet until they decline, and the ride isn't on the call list.

A scheme that was saved before there were busy hours, or miles on rides, opens with none. One from before
the `Moved from:` line opens with its rides counted as never moved. Once this version has saved a scheme,
older ones may refuse it, so update every coordinator's copy together.

| Exit code | Meaning |
|-|-|
| 0 | Done. |
| 1 | Refused, as a late acceptance is. |
| 2 | The command line is wrong, or the folder has no scheme. |
| 3 | The scheme couldn't be read or saved. The command may not have been done, and is safe to repeat. |
| 4 | Done, but the output was lost, or a message is delayed until a later command. |

## What's proved
These hold of the scheme as one command changes it. A ride is *over* once it has a driver and the present
clock says that its hours have ended. *Catching up* ends overdue offers and makes new ones.

The proofs don't cover reading the command line, turning dates and hours to and from UK time, or printing
the lists. Those are only tested. Nor do they rule out a panic.

**Rides**
- Nobody is given an offer or a booking that overlaps another of their offers or rides.
- Whoever is offered a ride, or becomes its driver, has the seats and the wheelchair room for it. An offer
  also lies within their free hours, and overlaps none of their busy hours.
- Until a ride is over, its driver can decline it, and can't give up room or free hours that it needs.
  That holds whatever the clock said earlier, but room that went under a wrong clock stays gone.
- A ride that's over keeps its driver, unless it's cancelled with `--not-driven`.
- A driver's vehicle is the one that was last entered for them.
- A ride has at most one driver. It only gets one when they accept their own offer before its deadline,
  or are assigned while it has none. It only loses one if that driver declines, or it's cancelled.
- No ride is removed, and only cancelling calls one off.

**Moves**
- Only `move` changes a ride's hours. It keeps the ride's number, passenger, phone, places, needs, miles
  and driver, forgets its refusals and unanswered offers, and withdraws any open offer of it. It doesn't
  check the driver's room, free hours or busy hours.
- A move is refused if the ride is unknown, cancelled or over, the new hours have ended, the journey is
  entered as another ride, or its driver is booked for another ride then. Nothing else refuses one.
  Recognizing the same journey is only tested.
- A move that's refused, or is to the same hours, changes nothing, apart from the usual catching up.
- A ride remembers its hours before its latest move. Every letter, and every "Tell" entry for the call
  list, gives the ride's hours, followed by those earlier ones if it has moved. That the printed call
  list has those entries is only tested.

**The call list**
- A ride needs a call if it isn't cancelled and has no driver or offer. So does one whose offer is
  unsent, or still open within 24 hours of the pickup. Just those rides are listed, earliest first, each
  with the right reason.
- The drivers worth ringing are those who have the room, haven't declined and have no clashing booking,
  even if they're busy. The lowest recent mileage comes first.

**Who is asked**
- A driver is *suitable* for a ride if they have the room, are free and not busy for all of it, have no
  clashing offer or ride, and haven't had their turn at it. They have only had their turn if they
  declined, or their offer ran out.
- Only catching up makes offers. It leaves none overdue, and no ride waiting before its pickup while
  a suitable driver could be asked.
- Rides are offered one at a time, by pickup and then number. Each goes to a suitable driver with the
  lowest recent mileage, counting the offers just made. No ride goes without because a later one took
  its driver in the same catching up.
- A new offer lasts for the answer time, or until the pickup if that's sooner. Once its letter is recorded
  as written, its deadline never moves, and the first command at or after it ends the driver's turn.
  The extra time for an offer that couldn't be written is only tested.
- An offer only ends early if its ride is accepted, declined, assigned, moved or cancelled, if its driver
  is assigned a clashing ride or has one moved onto it, or if they no longer have the room or the free
  hours.
- Recent mileage is what `miles` entered for the 28 days that end today, plus each ride in those days or
  later that the driver has, or holds the offer of. A ride counts once, and for nobody else: its real
  miles, or else its estimate.
- `busy` makes just the hours given busy and not free. `free` frees just the hours given that aren't
  busy, or all of them with `--clear-busy`. Nothing else removes busy hours.
- Both are refused, and change nothing, if the driver is unknown or all the hours given have ended. Only a
  coming booking in those hours also refuses `busy`, and nothing else refuses `free`. Working out the
  repeats is only tested.

**Miles and statements**
- A ride's estimate and real miles are the last that were entered. Entering either changes nothing else.
- Real miles are only taken for a ride that's over, and they go if it loses its driver.
- A statement pays for just the rides that are over and have a pickup date in its period, each under its
  own driver. It pays each driver exactly their real miles on those rides, at its rate. The order of its
  lines and its total are only tested.
- The rides that it lists as not over yet are just those in its period that aren't cancelled and haven't
  ended. So each ride in its period that has a driver is listed exactly once, there or under its driver.
- Splitting its dates between two statements, at the same moment and rate, pays each driver the same in
  all.

**Messages**
- Whoever gains or loses an offer or a ride, or has it when it moves, is owed a message until one has been
  written. That a driver who is asked again after a move gets just the new offer is only tested.
- Each unsent message has its own number, names a real ride and driver, and is right about whether that
  driver has the ride, its offer or neither. A letter's other words, including why a ride was lost, are
  only tested.
- A command that's done has tried to write every message that's owed. That a delay ends in exit code 4
  is only tested.
- A booking only goes to the outbox of the ride's own driver. No other letter gives away a passenger's
  name or phone number, unless it was typed into `--from` or `--to`.

**Saving**
- The folder's files can only be reached while its lock is held. A command takes the lock once, for
  itself alone, and before it reads the clock.
- Every command catches up before its own work, and again before that work is saved.
- What's saved has the drivers, requests, moves, miles, bookings and cancellations that the command left.
  That it also has the refusals, the open offers and the messages owed is only tested.
- Any change is saved before a message is written, and before the command is reported as done. What a save
  puts on the disk, and whether it survives a crash, is only tested.

## What's checked whenever the scheme is read
A file is reported as damaged, and left alone, if it has overlapping rides, a driver without the room,
an offer outside free hours or in busy ones, hours out of order, a ride held by an unknown driver, real
miles on a ride with no driver, an unsent message that breaks the rule above, or a message number so
large that they could run out. Rides that have ever been over, even by a wrong clock, aren't checked for
room, or against each other.

## What's only tested
- Commands that run at once act as if in turn. Pairs are interleaved at each file operation in a
  simulation, and real processes race for offers as they run out.
- A kill, a power cut or a failing disk leaves each kind of command that changes the scheme done or
  not done, and its messages still arrive.
- Ties, extended deadlines, what each driver is told, statements and the rides on the printed call list
  agree with a plain model, as rides move, miles grow old, outboxes break and the clock is put forward
  and back.
- The Free, Busy and Still busy lines agree with a plain diary, in whatever order hours are entered, and
  whichever of them have ended.
- A journey that's entered twice is recognized, whatever its capitals, spaces and punctuation, and however
  its accents were typed. Names that differ by a vowel sign or an accent are told apart.
- Symbolic links in the folder aren't followed.
- No number in a saved scheme makes a command panic, at the edges that were tried.
- A scheme that the first version saved is still read. If Stet can't compare the saved types after a
  change, `stet accept` needs `saved:same`, and this test is the only check.
- The command line, UK time, the printed lists and letters, and file modes, with and without a default
  ACL. No test uses two logins.
- With 200 drivers and 31,000 rides every command works. Each took under a second when measured.
