#!/usr/bin/env python3
# Runs each command on a scheme far larger than a village's: 200 drivers, 30,000 past rides and
# 1,000 to come. Most of the coming rides have no driver, which is the most work to catch up on.
import datetime as dt, json, os, subprocess, time

os.environ["RIDES_DIR"] = "large"
today = dt.datetime.now(dt.timezone.utc).replace(hour=0, minute=0, second=0, microsecond=0)
names = [f"driver-{n}" for n in range(200)]


def date(day):
    return f"{today + dt.timedelta(days=day):%Y-%m-%d}"


def span(day, first, last):
    return {"start": f"{date(day)}T{first:02}:00:00Z", "end": f"{date(day)}T{last:02}:00:00Z"}


def ride(number, day, status):
    request = {"passenger": f"Passenger {number}", "phone": "07", "from": "Zennor", "to": "Truro",
               "hours": span(day, 10, 12), "needs": {"seats": 1, "wheelchairs": 0}}
    return {"request": request, "status": status, "estimate": 40, "real_miles": 65535 if day < 0 else None}


def run(command):
    began = time.monotonic()
    ran = subprocess.run([os.environ["PROGRAM"], *command.split()], check=True, timeout=50,
                         stdout=subprocess.PIPE, encoding="utf-8")
    print(f"{time.monotonic() - began:.2f} s  {command}")
    return ran.stdout


driver = {"phone": "01", "vehicle": {"seats": 3, "wheelchairs": 0},
          "free": {"spans": [span(day, 8, 18) for day in range(-150, 30)]},
          "busy": {"spans": [span(day, 18, 20) for day in range(-150, 730)]},
          "miles_by_day": {date(-day): 10 for day in range(1, 151)}}
rides = [ride(n, -2 - n // 200, {"over": names[n % 200]}) for n in range(30_000)]
rides += [ride(30_000 + n, 5 + n % 2, "waiting") for n in range(1_000)]
os.mkdir("large")
with open("large/scheme.json", "w") as file:
    json.dump({"answer_time": 14400, "drivers": {name: driver for name in names}, "rides": rides}, file)

run("expire")
assert run(f"sheet {date(5)}").count("offered to") == 200
assert run("calls").count("No driver is left") == 600
assert "booked with driver-0" in run("accept 30001 driver-0")
run("decline 30001 driver-0")
run("assign 30001 driver-1")
assert "booked with driver-1" in run(f"move 30001 {date(6)} 10:00-12:00")
assert "offered to" in run(f"move 31000 {date(7)} 10:00-12:00")
run("cancel 30001")
run("cancel 1 --not-driven")
run("estimate 30002 65535")
run("drove 2 65535")
statement = run("statement 0000-01-01 9999-12-31 --pence 1000").splitlines()
assert len(statement) == 2 + 200 + 29_999 + 999
assert statement[-1000] == f"Total: {29_999 * 65535} miles, £{29_999 * 655350}.00"
assert all(line.startswith("NOT OVER YET: ride ") for line in statement[-999:])
run(f"request {date(9)} 10:00-11:00 --passenger Jago --phone 07 --from Paul --to Truro --miles 40")
run(f"busy driver-2 {date(1)} 09:00-17:00 --days 366 --weeks 53")
assert run(f"free driver-2 {date(1)} 09:00-17:00 --days 366 --weeks 53").count("Still busy") == 730
run(f"free driver-2 {date(1)} 09:00-17:00 --days 366 --weeks 53 --clear-busy")
run(f"miles driver-2 {date(-1)} 65535")
run("add-driver zed --phone 01 --seats 255")
run("change-driver driver-3 --seats 0")
run("driver driver-2")
assert len(run("drivers").splitlines()) == 202
