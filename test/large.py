#!/usr/bin/env python3
"""Drives the built program on a nursery-sized collection, and checks the files that it writes."""
import fcntl
import json
import os
import pty
import random
import re
import select
import struct
import subprocess
import termios
import time
from collections import Counter
from fractions import Fraction

PLANTS, SPECIES, PACKETS, PODS, MARKS = 3000, 40, 1000, 5000, 500
TAGS = [999999, 7000, 6000]
CLEAR = "\x15"  # Ctrl-U
POD_FORM = [
    "Seed parent", "Pollen parent", "Pollinated on", "First check", "Ripe after", "Outcome",
    "Pod number",
]

rng = random.Random(1)
plants = []
ancestry = {None: {"unknown parentage": Fraction(1)}}
for number in range(1, PLANTS + 1):
    if number <= SPECIES:
        origin = {"species": f"Species {number}"}
        ancestry[number] = {f"Species {number}": Fraction(1)}
    else:
        # Recent parents make the pedigree over a hundred generations deep.
        seed, pollen = (rng.randrange(max(1, number - 60), number) for _ in range(2))
        if number % 50 == 0:
            pollen = None
        origin = {"bred": {"seed": seed, "pollen": pollen}}
        both = Counter(ancestry[seed]) + Counter(ancestry[pollen])
        ancestry[number] = {source: share / 2 for source, share in both.items()}
    season = str(rng.randint(1, 12))
    plants.append({"id": number, "name": f"Plant {number}", "origin": origin, "season": season})

packets = [
    {"donor": rng.randint(1, PLANTS), "collected": "2026-12-01", "keeping_days": 180}
    for _ in range(PACKETS)
]
pods = [
    {
        "number": number,
        "seed_parent": rng.randint(1, PLANTS),
        "pollen_parent": rng.randint(1, PLANTS),
        "pollinated": "2026-12-01",
        "first_check": "2026-12-15",
        "ripe": "2027-04-01",
        "status": "swelling" if number % 10 == 0 else "failed",
    }
    for number in range(1, PODS + 1)
]

# A year is long enough for any two plants, so each wanted cross that's untried has a step.
for plant in plants:
    plant["keeping_days"] = 366
tried = {(pod["seed_parent"], pod["pollen_parent"]) for pod in pods}
pairs = ((seed, rng.randint(1, PLANTS)) for seed in rng.sample(range(1, PLANTS), 2 * MARKS))
wanted = [{"seed": a, "pollen": b} for a, b in pairs if (a, b) not in tried][:MARKS]

os.mkdir("nursery")
with open("nursery/collection.json", "w") as file:
    # Children come before their parents, which is the slowest order to load.
    json.dump({"plants": plants[::-1], "packets": packets, "pods": pods, "wanted": wanted}, file)

terminal, far_end = pty.openpty()
fcntl.ioctl(terminal, termios.TIOCSWINSZ, struct.pack("HHHH", 50, 200, 0, 0))
command = [os.environ["PROGRAM"], "nursery", "--today", "2027-01-08"]
program = subprocess.Popen(command, stdin=far_end, stdout=far_end, env={"TERM": "xterm"})


def press(keys, expected):
    start, output = time.monotonic(), b""
    os.write(terminal, keys.encode())
    while expected.encode() not in output:
        assert select.select([terminal], [], [], 60)[0], f"it didn't show {expected!r}"
        output += os.read(terminal, 65536)
    seconds = time.monotonic() - start
    print(f"{seconds:.2f} s for {keys!r}")
    return seconds


def tabs(start, end):
    return "\t" * (POD_FORM.index(end) - POD_FORM.index(start))


try:
    press("", "quit")
    press("/plant 3000\tplant 2999\r", "Plant 3000 × Plant 2999")
    press("jk" * 5 + "r", "Plant 2999 × Plant 3000")
    times = [
        press("p\r", f"Saved pod {PODS + 1}."),
        press("u", "change."),
        press("p\r", f"{PODS + 1}."),
    ]
    # The quickest counts, since the machine may be busy.
    assert min(times) < 1, "a change should take under a second"
    with open("nursery/labels.html", encoding="utf-8") as file:
        assert f"<h2>Pod {PODS + 1}</h2>" in file.read()
    # A number far above the rest, and then two of those that it skipped.
    times = []
    for number in TAGS:
        press("p", "Pod number")
        keys = tabs("Seed parent", "Pod number") + f"{CLEAR}{number}\r"
        times.append(press(keys, f"Saved pod {number}."))
    assert min(times) < 1, "a pod with its own number should take under a second"
    # A seed parent that's typed gets its own 121 days, and Alt-F and Alt-Esc leave its form open.
    seed = pods[0]["seed_parent"]
    press("4a", "Pod number")
    press(f"plant {seed}\x1bf\x1b\x1b", f"→ Plant {seed}")
    keys = tabs("Seed parent", "Pollen parent") + "plant 1"
    press(keys + tabs("Pollen parent", "Pod number") + "8000\r", "Saved pod 8000.")
    with open("nursery/collection.json", encoding="utf-8") as file:
        pod = json.load(file)["pods"][-1]
    assert (pod["seed_parent"], pod["ripe"]) == (seed, "2027-05-09")
    press("u", "change.")
    press("5", "unmark")
    # Only the cells that change are sent, and "Saved" ends as "Undid" does.
    times = [press(key, notice) for key, notice in [("d", "Save"), ("u", "change.")] * 2]
    assert min(times) < 1, "a change in the plan should take under a second"
    press("w", "pods.ics")
    press("q", "\x1b[?1049l")
    assert program.wait(10) == 0
finally:
    program.kill()

# Opening it without its records has to leave the two files that are checked below.
os.remove("nursery/collection.json")
refused = subprocess.run(command, capture_output=True, text=True, timeout=60)
assert refused.returncode == 1 and "collection.json: it's missing" in refused.stderr

with open("nursery/labels.html", encoding="utf-8") as file:
    labels = re.findall(r"<h2>Plant (\d+)</h2>.*'ancestry'>(.*?)</p>", file.read())
assert len(labels) == PLANTS
for number, text in labels:
    shares = (share.split(" ", 1) for share in text.split(", "))
    printed = {source: Fraction(fraction) for fraction, source in shares}
    assert printed == ancestry[int(number)] and sum(printed.values()) == 1, number

with open("nursery/pods.ics", encoding="utf-8") as file:
    calendar = file.read()
assert calendar.count("is it ripe?") == PODS // 10 + 1 + len(TAGS)
assert all(f"UID:orchid-pod-{number}-ripeness" in calendar for number in TAGS)
planned = re.findall(r"UID:orchid-cross-(\d+)-(\d+)", calendar)
assert sorted(planned) == sorted((str(cross["seed"]), str(cross["pollen"])) for cross in wanted)
