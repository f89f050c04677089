#!/usr/bin/env python3
# Races real processes for real locks, on the real clock, while offers run out every second.
import glob, json, os, random, subprocess, time

os.environ["RIDES_DIR"] = "village"
names = [f"driver-{n}" for n in range(6)]
rides = range(1, 21)


def start(command):
    return subprocess.Popen([os.environ["PROGRAM"], *command.split()],
                            stdout=subprocess.DEVNULL, stderr=subprocess.DEVNULL)


def run(command):
    assert start(command).wait(timeout=50) == 0, command


run("init --answer-time 1s")
for name in names:
    run(f"add-driver {name} --phone 01 --seats 3")
    run(f"free {name} 2999-01-01 09:00-17:00 --days 20")

# Requests that are entered at the same moment are all kept.
entering = [start(f"request 2999-01-{day:02} 10:00-11:00 --passenger Jago --phone 07 --from Paul --to Truro")
            for day in rides]
assert all(process.wait(timeout=50) == 0 for process in entering)

# Every driver accepts each ride at once, in step with the offers running out. Alongside them,
# commands that are catching up get killed.
attempts = []
for ride in rides:
    victim = start("expire")
    attempts += [(ride, name, start(f"accept {ride} {name}")) for name in random.sample(names, len(names))]
    victim.kill()
    victim.wait()
    time.sleep(0.1)

winners = {ride: [] for ride in rides}
for ride, name, process in attempts:
    exit_code = process.wait(timeout=50)
    assert exit_code in (0, 1), (ride, name, exit_code)
    if exit_code == 0:
        winners[ride].append(name)

# A ride has one winner. On a very slow machine every offer may run out first, and then it has none.
run("expire")
with open("village/scheme.json") as file:
    saved = json.load(file)["rides"]
assert len(saved) == len(rides)
for ride in rides:
    status = saved[ride - 1]["status"]
    booked = [status["booked"]] if "booked" in status else []
    told = [path.split("/")[2] for path in glob.glob(f"village/outbox/*/*-ride-{ride}-booked.txt")]
    assert winners[ride] == booked == told, (ride, winners[ride], booked, told)

print("winners:", *(" ".join(winners[ride]) or "none" for ride in rides))
