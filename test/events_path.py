#!/usr/bin/env python3
"""Presses x in $PROGRAM with a real pipe and a real device as the path for the events."""
import os

from screen import Screen

# Nothing ever writes to the pipe, so reading it would never end.
os.mkfifo("pipe")

for path, notice in [
    ("pipe", "Events not written: pipe: it's a pipe, a socket or a device"),
    ("/dev/null", "Wrote 4 events"),
]:
    with Screen("--events", path) as screen:
        screen.expect_after(b"", "Events 4")
        screen.expect_after(b"x", notice)
        screen.quit()
