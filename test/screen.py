"""Runs the built program, $PROGRAM, on a terminal of its own."""
import fcntl
import os
import pty
import re
import select
import struct
import subprocess
import termios


def without_spacing(output):
    """The program may move the cursor in place of a space."""
    return re.sub(rb"\x1b\[[0-9;?]*[A-Za-z]| ", b"", output)


class Screen:
    def __init__(self, *arguments, columns=120, rows=40):
        self.keyboard, terminal = pty.openpty()
        fcntl.ioctl(terminal, termios.TIOCSWINSZ, struct.pack("4H", rows, columns, 0, 0))
        command = [os.environ["PROGRAM"], *arguments]
        self.program = subprocess.Popen(command, stdin=terminal, stdout=terminal)
        os.close(terminal)

    def __enter__(self):
        return self

    def __exit__(self, *_):
        self.program.kill()

    def wait_until(self, is_shown, what):
        output = b""
        while not is_shown(without_spacing(output)):
            is_ready = select.select([self.keyboard], [], [], 60)[0]
            assert is_ready, f"{what} never came: {output[-1000:]}"
            output += os.read(self.keyboard, 1 << 16)

    def expect_after(self, keys, *texts):
        # Ctrl-L redraws the whole screen, so that no text arrives in pieces.
        os.write(self.keyboard, keys + b"\x0c" if keys else b"")
        wanted = [without_spacing(text.encode()) for text in texts]
        self.wait_until(lambda output: all(text in output for text in wanted), texts)

    def quit(self):
        os.write(self.keyboard, b"q")
        try:
            while os.read(self.keyboard, 1 << 16):
                pass
        except OSError:
            pass  # On Linux, this is how a read says that the program has closed the terminal.

        assert self.program.wait(60) == 0
