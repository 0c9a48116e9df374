#!/usr/bin/env python3
"""Replays an hour of six stations at 100 readings a second in the built program, $PROGRAM."""
import fcntl
import os
import pty
import random
import re
import select
import struct
import subprocess
import termios

# The ground shakes for the last 3 s of every minute. Four stations are off the air for one of those.
noise = random.Random(1)
with open("hour.csv", "w") as file:
    file.write("time,A,B,C,D,E,F\n")
    for step in range(360_000):
        reach = 600 if step % 6000 >= 5700 else 50
        cells = [str(500 + noise.randint(-reach, reach)) for _ in range(6)]
        if 59_000 <= step < 61_000:
            cells[2:] = [""] * 4
        file.write(f"{step / 100:.2f},{','.join(cells)}\n")

with open("marks.csv", "w") as file:
    file.write("start,end,note\n597,600,in the gap\n")

keyboard, terminal = pty.openpty()
fcntl.ioctl(terminal, termios.TIOCSWINSZ, struct.pack("4H", 40, 120, 0, 0))
command = [os.environ["PROGRAM"], "hour.csv", "--marks", "marks.csv"]
program = subprocess.Popen(command, stdin=terminal, stdout=terminal)
os.close(terminal)


def without_spacing(output):
    """The program may move the cursor in place of a space."""
    return re.sub(rb"\x1b\[[0-9;?]*[A-Za-z]| ", b"", output)


def expect_after(keys, *texts):
    # Ctrl-L redraws the whole screen, so that no text arrives in pieces.
    os.write(keyboard, keys + b"\x0c" if keys else b"")
    output = b""
    while not all(without_spacing(text.encode()) in without_spacing(output) for text in texts):
        assert select.select([keyboard], [], [], 60)[0], f"{texts} never came: {output[-1000:]}"
        output += os.read(keyboard, 1 << 16)


try:
    expect_after(b"", "Events 59", "Too little data: only 2 of the 3", "4 couldn't hear")
    expect_after(b"zz6-", "Events 60", "1 gained", "gained in the gap")
    expect_after(b"\x1b[Fnlast\r", "COUNTED last")
    os.write(keyboard, b"q")
    try:
        while os.read(keyboard, 1 << 16):
            pass
    except OSError:
        pass  # On Linux, this is how a read says that the program has closed the terminal.

    assert program.wait(60) == 0
finally:
    program.kill()

with open("marks.csv") as file:
    saved = file.read()
assert saved == "start,end,kind,note\n597,600,quake,in the gap\n3594.99,3599.99,noise,last\n", saved
