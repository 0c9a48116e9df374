#!/usr/bin/env python3
"""Times stepping and playing in $PROGRAM with many stations, dead ones and long warm-ups."""
import glob
import math
import os
import random
import re
import sys

from screen import Screen

if not os.path.exists("/proc/self/schedstat"):
    with open(os.environ["SKIP_FILE"], "w") as file:
        file.write("This machine doesn't say exactly how much processor time a program has used.")
    sys.exit()

LEFT, END = b"\x1b[D", b"\x1b[F"
RATE = 50
failures = []


def write_readings(path, stations, seconds, blanks):
    """Each blank is a station's number, and the times that it's blank from and up to."""
    with open(path, "w") as file:
        file.write(f"time,{','.join(f'S{number}' for number in range(1, stations + 1))}\n")
        for row in range(seconds * RATE):
            time = row / RATE
            cells = [f"{10 * math.sin(math.tau * 4 * time):.6f}"] * stations
            for number, start, end in blanks:
                if start <= time < end:
                    cells[number - 1] = ""
            file.write(f"{time:.2f},{','.join(cells)}\n")


class Replay(Screen):
    def __init__(self, stations, seconds=120, blanks=(), options="", top_row=""):
        write_readings("post.csv", stations, seconds, blanks)
        super().__init__("post.csv", *options.split(), columns=80, rows=24)
        self.last_row = seconds * RATE - 1
        self.expect_after(b"", "paused", top_row)

    def clock(self, rows_from_end):
        seconds, row = divmod(self.last_row - rows_from_end, RATE)
        return f"00:{seconds // 60:02}:{seconds % 60:02}.{row * 100 // RATE:02}"

    def processor_ms(self):
        total = 0
        for path in glob.glob(f"/proc/{self.program.pid}/task/*/schedstat"):
            with open(path) as file:
                total += int(file.read().split()[0])
        return total / 1e6


def ms_to_step(replay):
    replay.expect_after(END, replay.clock(0))
    began = replay.processor_ms()
    for step in range(1, 41):
        replay.expect_after(LEFT, replay.clock(step * RATE // 10))
    return (replay.processor_ms() - began) / 40


def ms_to_play(replay):
    replay.expect_after(END + b",,", replay.clock(2 * RATE))
    began = replay.processor_ms()
    os.write(replay.keyboard, b" ")
    replay.wait_until(lambda output: re.search(rb"laying.*aused", output, re.S), "the end")
    return replay.processor_ms() - began


def compare(what, measure, replay, usual):
    """Times differ between machines, and on a busy one, so the two take turns up to three times."""
    for _ in range(3):
        taken, expected = measure(replay), measure(usual)
        if taken < 2 * expected:
            return
    failures.append(f"{what}: {measure.__name__} is {taken:.1f}, and not {expected:.1f}")


def dead(number):
    return [(number, 2, math.inf)]


with Replay(300, blanks=dead(1), top_row="░" * 25) as first_is_dead:
    for what, recording in {
        "the last of 300 is dead": dict(stations=300, blanks=dead(300), top_row="░" * 25),
        "the last of 20 is dead": dict(stations=20, seconds=3600, blanks=dead(20), top_row="░" * 25),
        "300 warm up": dict(stations=300, options="--long 60s", top_row="╌" * 13 + "─" * 12),
        "300 can hear": dict(stations=300, top_row="╌" * 3 + "─" * 22),
    }.items():
        with Replay(**recording) as replay:
            compare(what, ms_to_step, replay, first_is_dead)


def any_blank(draw, stations):
    """A station dies, starts late, or has an outage."""
    time = draw.randint(1, 110)
    start, end = draw.choice([(time, math.inf), (0, time), (time, time + draw.choice([0.1, 10]))])
    return draw.randint(1, stations), start, end


# Stations that are off the screen cost nothing, whichever of them can't hear, and whenever or why.
ON_SCREEN = 6
draw = random.Random(1)
for _ in range(8):
    stations = draw.randint(100, 400)
    blanks = [any_blank(draw, stations) for _ in range(draw.randint(0, 6))]
    options = f"--long {draw.randint(1, 120)}s --low {draw.choice(['off', 'off', '0.1', '2', '25'])}"
    on_screen = [blank for blank in blanks if blank[0] <= ON_SCREEN]
    with Replay(stations, blanks=blanks, options=options) as many:
        with Replay(ON_SCREEN, blanks=on_screen, options=options) as few:
            for measure in [ms_to_step, ms_to_play]:
                compare(f"{stations} stations, {options}, {blanks}", measure, many, few)

assert not failures, "\n".join(failures)
