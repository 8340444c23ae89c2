#!/usr/bin/env python3
"""Plays a whole winter in the built program, $PROGRAM, on a pseudo-terminal."""
import fcntl
import os
import pathlib
import pty
import re
import select
import struct
import subprocess
import termios

REDRAW = "\x0c"

# The keys for a way through valley 1, one night to a line.
NIGHTS = pathlib.Path(__file__).with_name("winning_nights.txt").read_text().splitlines()

keyboard, terminal = pty.openpty()
fcntl.ioctl(terminal, termios.TIOCSWINSZ, struct.pack("4H", 24, 80, 0, 0))
program = subprocess.Popen([os.environ["PROGRAM"], "--seed", "1"], stdin=terminal, stdout=terminal)
os.close(terminal)


def read(awaited):
    is_ready = select.select([keyboard], [], [], 20)[0]
    assert is_ready, f"waited in vain for {awaited}. If a rule has changed, NIGHTS may no longer win"
    try:
        return os.read(keyboard, 65536)
    except OSError:
        return b""  # On Linux, this is how a read says that the program has closed the terminal.


def wait_for(text):
    # A space may be drawn by moving the cursor, so both are left out of the comparison.
    wanted, output = text.replace(" ", "").encode(), b""
    while wanted not in re.sub(rb"\x1b\[[0-9;?]*[A-Za-z]| ", b"", output):
        more = read(repr(text))
        assert more, f"it ended without showing {text!r}"
        output += more


def press(keys, shows):
    # Only the cells that change are sent, so this asks for the whole screen.
    os.write(keyboard, (keys + REDRAW).encode())
    wait_for(shows)


try:
    wait_for("JUST ENOUGH YETI")
    press("\r", shows="valley 1")
    for number, keys in enumerate(NIGHTS, 1):
        press(keys, shows="Press Enter to sleep")
        press("\r\r", shows="They find")  # The second Enter skips the replay.
        if number < len(NIGHTS):
            press("\r", shows=f"Night {number + 1} of 12")
    press("", shows="SPRING!")
    os.write(keyboard, b"q")
    while read("the program to quit"):
        pass
    assert program.wait(20) == 0
finally:
    program.kill()
