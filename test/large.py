#!/usr/bin/env python3
"""Replays an hour of six stations at 100 readings a second in the built program, $PROGRAM."""
import csv
import os
import random

from screen import Screen

# The ground shakes for the last 3 s of every minute. Four stations are off the air for one of those.
noise = random.Random(1)
with open("hour.csv", "w") as file:
    file.write("time,A,B,C,D,E,F\n")
    for step in range(360_000):
        reach = 600 if step % 6000 >= 5700 else 50
        cells = [str(500 + noise.randint(-reach, reach)) for _ in range(6)]
        if 59_000 <= step < 61_000:
            cells[2:] = [""] * 4
        file.write(f"{step / 100:.2f},{','.join(cells)}\n")

with open("marks.csv", "w") as file:
    file.write("start,end,note\n597,600,in the gap\n")

with Screen("hour.csv", "--marks", "marks.csv", "--events", "week/out.csv") as screen:
    screen.expect_after(b"", "Events 59", "Too little data: only 2 of the 3", "4 couldn't hear")
    screen.expect_after(b"zz6-", "Events 60", "1 gained", "gained in the gap")
    screen.expect_after(b"\x1b[Fnlast\r", "COUNTED last")
    screen.expect_after(b"x", "Events not written: week/out.csv: no such file or folder")
    os.mkdir("week")
    screen.expect_after(b"x", "Wrote 60 events")
    screen.quit()

with open("marks.csv") as file:
    saved = file.read()
assert saved == "start,end,kind,note\n597,600,quake,in the gap\n3594.99,3599.99,noise,last\n", saved

with open("week/out.csv", newline="") as file:
    events = list(csv.DictReader(file))
assert len(events) == 60, events
for minute, event in enumerate(events, 1):
    assert event["event"] == str(minute) and 0 < 60 * minute - float(event["start"]) <= 3, event
    assert sorted(event["stations"].split(";")) == list("AB" if minute == 10 else "ABCDEF"), event
    mark = {10: ("quake", "in the gap"), 60: ("noise", "last")}.get(minute, ("", ""))
    assert (event["kind"], event["note"]) == mark, event
