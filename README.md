# rides

`rides` helps the coordinators of a volunteer driver scheme to find a driver for each village ride. It
offers the ride to one suitable driver after another, starting with the one who has driven least lately,
and tells you when to pick up the phone instead. A driver is *suitable* if they have the room, are free for
the whole ride, have no other ride or offer then, and haven't had their turn at it. The program also prints
a day sheet and a mileage statement.

Nothing runs in the background. Each command first moves any overdue offers on, and then does its own
work. Letters to a driver are text files in the scheme's outbox/DRIVER/ folder. Someone has to pass them
on, and can then remove them.

## Finding a driver
Run `stet build`, and put the program that it makes, tmp/main, on your PATH as `rides`. You can then run
this example from top to bottom. Dates are written as YYYY-MM-DD, and times are UK time.

```sh
export RIDES_DIR=$(mktemp -d)           # a folder to practise in; a real scheme needs one that lasts
day=$(date -d '+3 days' +%F)
rides init --answer-time 4h             # each driver has four hours to answer

# Enter the drivers, when they're free, and any recent driving that wasn't on a ride.
rides add-driver ann --phone '01736 000001' --seats 3
rides add-driver bob --phone '01736 000002' --seats 2 --wheelchairs 1
rides free ann $day 09:00-17:00 --weeks 4
rides free bob $day 09:00-13:00
rides miles bob $(date -d yesterday +%F) 25

# Enter a ride. Its hours and its miles are for the driver's whole trip, including the way home.
rides request $day 10:00-12:00 --passenger 'Mrs Jago' --phone '01736 000003' --from Zennor --to Truro --miles 40
cat $RIDES_DIR/outbox/ann/*             # ann has driven least, so she is asked first
rides decline 1 ann                     # she says no, and the offer goes to bob
rides accept 1 bob

# If there's nobody left to ask, the ride goes on the call list.
rides request $day 14:00-15:00 --passenger 'Mr Kitto' --phone '01736 000004' --from Paul --to Hayle --wheelchairs 1
rides calls                             # only bob has the room, and he isn't listed as free
rides assign 2 bob                      # he said yes on the phone

rides sheet $day
```

## Other jobs
`rides --help` lists every command, and NOTES.md has the finer rules.

- **To pay the drivers,** enter each ride's real miles once it's over, as in `rides drove 1 43`. Then
  `rides statement FIRST LAST` pays those miles, at 45p each unless you give `--pence`. An estimate, from
  `--miles` or `rides estimate`, only helps to decide who is asked.
- **To change a ride's hours,** use `rides move RIDE DATE HOURS`. A booked driver keeps the ride and gets a
  new letter. A ride with no driver is offered afresh.
- **To call a ride off,** use `rides cancel`. A ride is *over* once it has a driver and its hours have
  ended, and cancelling it then needs `--not-driven`.
- **To record a driver's own appointment,** use `rides busy`. Those hours stay busy until `rides free` is
  given `--clear-busy`.
- **To share a scheme between logins,** give the coordinators a group, and make the folder with
  `install -d -m 2770 -g GROUP FOLDER` before `rides init`. What the program makes there is for that group
  alone, whatever the umask or default ACL. A file that exists already keeps its permissions.

| Exit code | Meaning |
|-|-|
| 0 | The command was done. |
| 1 | It was refused, as a late acceptance is. |
| 2 | The command line is wrong, or the folder has no scheme. |
| 3 | The scheme couldn't be read or saved. The command may not have been done, and is safe to repeat. |
| 4 | It was done, but the output was lost, or a letter is delayed until a later command. |

## Warnings and limits
**Rides and letters**
- A journey that's entered twice is refused, but it's recognized by spelling alone. "Jago" and "Mrs Jago"
  are two people, and so are "Siân" and "Sian". Capitals, spaces and punctuation make no difference.
- Ring a booked driver before you move their ride, because they keep it even if they aren't free then.
- An `accept` or `decline` that's entered after a move counts for the new hours, even if the driver was
  answering the old offer. Check which hours they meant before you enter it.
- When a moved ride's offer can't be written, the call list gives its new hours without saying that it
  moved.
- Correcting a driver's phone sends nothing again, so the letters in their outbox keep the old number.
- Only a booking letter names the passenger, but whatever you type in `--from` or `--to` goes to every
  driver who is asked.

**Miles and pay**
- Don't enter a journey both as a ride's miles and with `rides miles`, or it counts twice. If a ride's
  miles are already in a day's figure, take them out when you give the ride its own.
- A second `rides miles` for a day replaces the first, so enter that day's total.
- If a statement ends with `NOT OVER YET` lines, print it again once those rides are over. It doesn't pay
  them yet, and the next period's never will.
- A stand-in driver can't be paid through a statement, and nor can a wasted journey that's cancelled or
  moved.

**A wrong clock**
- If a command runs with the clock ahead, offers run out early and stay run out. Those drivers aren't asked
  again, and need `assign`. Bookings carry on as before once the clock is put right.
- While a wrong clock says that a ride is over, its driver can give up the room or the hours for it. They
  stay on the day sheet until they decline, and the ride isn't on the call list.
- A clock that's behind does harm too. A missed ride can be offered again, and a plain `cancel` can take a
  ride that was driven off the statement.
- An offer keeps the deadline that a wrong clock gave it. Once the clock is put right, its driver may have
  far too long to answer, or may have lost their turn.

**The saved scheme**
- Restoring an old scheme.json reuses ride and letter numbers. A new letter can then overwrite one that's
  still in an outbox, and the drivers of the lost rides aren't told.
- Schemes that older versions saved still open. But older versions may refuse one that this version has
  saved, so update every coordinator's copy together.

## What's proved
The compiler proves these rules for every change that a command can make. The proofs don't rule out a
panic, and they don't cover the jobs in the next section.

- A ride has at most one driver, who either accepted their own offer in time or was assigned. It only loses
  them if they decline or it's cancelled, and once it's over, only by `cancel --not-driven`.
- Nobody is offered or booked for a ride that overlaps another of their offers or rides. Whoever is offered
  a ride or becomes its driver has the room for it. Its driver can't give up that room until the clock says
  that the ride is over.
- An offer lies within the driver's free hours and outside their busy ones, and only `--clear-busy` removes
  busy hours.
- Waiting rides are offered in order of pickup. Each goes to a suitable driver with the least recent
  mileage, counting the offers just made. None waits while its pickup is to come and anyone is suitable.
- An offer lasts for the answer time, or until the pickup if that's sooner. Once its letter is recorded as
  written, its deadline never moves, and the first command at or after it ends the driver's turn.
- No ride is forgotten. Until it's cancelled, it has a driver, is on offer or is chosen for the call list.
- A move keeps the ride's driver and everything that was entered for it but its hours.
- A ride's miles count once, and only for the driver who has it or its offer. A statement pays each driver
  exactly their real miles on its period's rides that are over. Each of the period's rides that has a driver
  is either under that driver or among those that aren't over yet, and never both.
- Whoever gains or loses a ride or an offer, or has it when it moves, is owed a letter until one is written.
  Each letter gives the ride's hours, and its earlier ones if it has moved. Only a booking gives what was
  entered as the passenger's name and phone, and it only goes to the ride's own driver.
- A command holds the folder's lock from reading the scheme to saving it. It saves a change before it writes
  a letter about it, and before it reports it as done.

Some rules are also checked whenever the scheme is read. A file that breaks one, such as by giving a driver
two coming rides at once, is reported as damaged and left alone.

## What's only tested
- Reading the command line, working out UK time and repeats, and recognizing the same journey are only
  tested. So are printing the lists, a statement's order and total, and the rest of a letter's words.
- Commands that run at once act as if in turn. This is tested in a simulation and with real processes.
- A kill, a power cut or a failing disk leaves a change either done or not done, and its letters still
  arrive. Tests are also all that show that a save keeps the refusals, open offers and unsent letters.
- Ties in mileage, the extra time for an offer that couldn't be written, and what each driver is told are
  compared with a plain model, over drawn runs of commands, broken outboxes and wrong clocks.
- Samples show that older schemes still open. Other tests cover the exit codes, file permissions and
  symbolic links, though none uses two real logins.
- Every command is run on a scheme of 200 drivers and 31,000 rides. The slowest took about a second.

## For programmers
src/main.stet reads the command line, src/commands.stet runs each command, and src/store.stet loads and
saves under the lock. src/scheme.stet has the state and the rules that it keeps, src/scheme/ has the ways in
which it changes, and src/proofs/ has the lemmas. The tests in src/end_to_end/ run the whole program on a
simulated machine, one subject to a file, and the scripts in test/ run the built one.

.ci/run proves and tests everything, and `stet prove --list-claims` lists the exact claims. Stet can't
compare this program's saved types after a change, so `stet accept` needs `saved:same`. The schemes in
src/samples/ are then the only check that old files still open, so don't bring them up to date.
