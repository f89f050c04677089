# rides

Offers each village ride to one volunteer driver after another, least recent mileage first. There is
no background service: every command locks the scheme's folder, moves overdue offers on, and then
does its own work. It prints a day sheet, and a list of the rides that need a phone call.

## Running it
`stet build` makes the program, as tmp/main. Put it on your PATH as `rides`.

```sh
export RIDES_DIR=$HOME/village-rides    # or pass --dir
day=$(date -d '+3 days' +%F)            # dates are YYYY-MM-DD, and times are UK time
rides init --answer-time 4h

rides add-driver ann --phone '01736 000001' --seats 3
rides add-driver bob --phone '01736 000002' --seats 2 --wheelchairs 1
rides free ann $day 09:00-17:00 --weeks 4
rides free bob $day 09:00-13:00
rides miles bob $(date +%F) 25

# The hours are all the time that the driver is needed, including the way home.
rides request $day 10:00-12:00 --passenger 'Mrs Jago' --phone '01736 000003' --from Zennor --to Truro
cat $RIDES_DIR/outbox/ann/*             # ann has driven least, so she is asked first
rides decline 1 ann                     # it goes to bob
rides accept 1 bob

rides request $day 14:00-15:00 --passenger 'Mr Kitto' --phone '01736 000004' --from Paul --to Hayle --wheelchairs 1
rides calls                             # only bob has the room, and he isn't listed as free
rides assign 2 bob                      # he said yes on the phone
rides sheet $day
```

`rides expire` only catches up. `rides --help` has the rest: `busy`, `cancel`, `change-driver`,
`driver` and `drivers`. NOTES.md has the finer rules.

If coordinators have their own logins, give them a group, and make its folder with `install -d -m
2770 -g GROUP FOLDER` before `rides init`. What the program makes there is for that group alone,
whatever the umask. Messages are text files in outbox/DRIVER/, which can be removed once passed on.

| Exit code | Meaning |
|-|-|
| 0 | Done. |
| 1 | Refused, as a late acceptance is. |
| 2 | The command line is wrong, or the folder has no scheme. |
| 3 | The scheme couldn't be read or saved. The command may not have been done, and is safe to repeat. |
| 4 | Done, but the output was lost, or a message is delayed until a later command. |

## What's proved
These hold of the scheme as one command changes it. The first two are also checked whenever it's read.
- Nobody holds an offer or a coming booking that overlaps another of their offers or rides.
- Whoever holds an offer or a coming booking has the seats and the wheelchair room for it.
- A ride has at most one driver. It only gets one by an acceptance of that driver's own open offer,
  before the deadline, or by being assigned while it has none. It only loses one if that driver
  declines, or it's cancelled.
- The driver picked for an offer is suitable, no suitable driver has less recent mileage, and one is
  picked if there is one. Adding up the miles and working out free hours are only tested.
- Catching up leaves no offer overdue. That it then tries every driverless ride is only tested.
- No ride is removed, and one that isn't cancelled, booked or on offer is among the calls to make.
- The lock is taken before the scheme or the clock is read.

## What's only tested
- Commands that run at once act as if in turn. Pairs are interleaved at each file operation in a
  simulation, and real processes race for offers as they run out.
- A kill, a power cut or a failing disk leaves an answer, an assignment, a cancellation or an expiry
  done or not done, and its messages still arrive.
- Ties, deadlines and what each driver is told agree with a plain model.
- The command line, UK time, the printed lists and letters, and file modes. No test uses two logins.
- With 200 drivers and 31,000 rides every command works. Each took under a second when measured.
