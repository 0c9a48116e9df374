#!/usr/bin/env python3
"""Times the keys in $PROGRAM with a long mark and with a band, on seven hours of six stations at
100 readings a second."""
import os
import random
import re
import time

from screen import Screen

noise = random.Random(1)
rows = [",".join(str(500 + noise.randint(-50, 50)) for _ in range(6)) for _ in range(10_007)]
with open("hours.csv", "w") as file:
    file.write("time,A,B,C,D,E,F\n")
    for step in range(7 * 360_000):
        # Three stations are jolted at 100 s.
        row = "9000,9000,9000,500,500,500" if step == 10_000 else rows[step % len(rows)]
        file.write(f"{step / 100:.2f},{row}\n")

with open("marks.csv", "w") as file:
    file.write("start,end,note\n1800,1810,brief\n1800,23400,tremor\n")

DOWN, RIGHT, END = b"\x1b[B", b"\x1b[C", b"\x1b[F"


def seconds_to_step(screen):
    screen.expect_after(END + b"<", "06:59:49.99")
    began = time.monotonic()
    for tenth in range(10):
        screen.expect_after(RIGHT, f"06:59:50.{tenth}9")
    return time.monotonic() - began


def seconds_to_play(screen):
    screen.expect_after(END + b",", "06:59:58.99")
    began = time.monotonic()
    os.write(screen.keyboard, b" ")
    screen.wait_until(lambda output: re.search(rb"laying.*aused", output, re.S), "the end")
    return time.monotonic() - began


def expect_as_quick(screen, usual):
    for measure, seconds in usual.items():
        taken = measure(screen)
        # The extra second is for a busy machine.
        assert taken < 2 * seconds + 1, f"{measure.__name__} is {taken:.2f}, and not {seconds:.2f}"


with Screen("hours.csv", "--marks", "marks.csv") as screen:
    screen.expect_after(b"", "MISSED brief", "00:30:10.00")
    usual = {measure: measure(screen) for measure in [seconds_to_step, seconds_to_play]}

    screen.expect_after(DOWN, "MISSED tremor", "06:30:00.00", "not above 3.5×")
    expect_as_quick(screen, usual)

    # A change of threshold shows the changes, and Tab goes on to the marks.
    os.write(screen.keyboard, b"+\t")
    screen.wait_until(lambda output: output.count("notabove3.6×".encode()) >= 6, "3.6×")

    # The readings are filtered when a cut changes, and not as they're drawn.
    screen.expect_after(b"7+8-\t", "7:low 0.5 Hz 8:high 20 Hz", "tremor", "not above 3.6×")
    expect_as_quick(screen, usual)
    screen.quit()

# With so low a release, the jolt's event lasts to the end, and losing it takes hours to explain.
with Screen("hours.csv", "--release", "0.1") as screen:
    screen.expect_after(b"", "Events 1")
    screen.expect_after(b"6+", "1 lost", "not above 3.5×")
    expect_as_quick(screen, usual)
    screen.quit()
