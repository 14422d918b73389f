"""Runs the built program on a pseudo-terminal, for the scripts in this folder."""
import fcntl
import os
import pty
import select
import struct
import termios


def start(*arguments):
    """Returns the program's process id and its terminal."""
    child, terminal = pty.fork()
    if child == 0:
        fcntl.ioctl(0, termios.TIOCSWINSZ, struct.pack("HHHH", 24, 80, 0, 0))
        os.environ["TERM"] = "xterm"
        os.execv(os.environ["PROGRAM"], ["rocklog", *arguments])
    return child, terminal


def read(terminal):
    """Returns the program's next output, which is empty once it has ended."""
    assert select.select([terminal], [], [], 30)[0], "it stopped responding"
    try:
        return os.read(terminal, 65536)
    except OSError:  # This is how Linux reports the end.
        return b""


def read_until(terminal, expected):
    output = b""
    while expected not in output:
        piece = read(terminal)
        assert piece, output
        output += piece
