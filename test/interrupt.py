#!/usr/bin/env python3
"""However a review is interrupted, its boundaries are saved beside --out, in any folder."""
import os
import signal
import tempfile

from on_terminal import read, read_until, start

with open("twelve.csv", "w") as core:
    core.write("from_m,to_m,recovered_m,hardness,fractures,copper\n")
    for top in range(12):
        core.write(f"{top},{top + 1},1,{10 if top < 6 else 50},,\n")

# Each way to interrupt, and the exit code, which is negative for a signal.
ENDINGS = [("Ctrl-C", 130), ("drop", -signal.SIGHUP)] + [
    (sent, -sent) for sent in (signal.SIGTERM, signal.SIGINT, signal.SIGHUP, signal.SIGQUIT)
]

# This is outside the working folder, since only the built program enforces its limits.
with tempfile.TemporaryDirectory() as folder:
    for number, (ending, exit_code) in enumerate(ENDINGS, 1):
        name = f"{folder}/zones.csv.unfinished{number if number > 1 else ''}"
        depth = f"{number + 2}.00"
        child, terminal = start("twelve.csv", "--out", f"{folder}/zones.csv")
        read_until(terminal, b"Boundary")
        os.write(terminal, f"g{depth}\ra".encode())
        read_until(terminal, b"Accepted")
        if ending == "drop":
            os.close(terminal)
        else:
            if ending == "Ctrl-C":
                os.write(terminal, b"\x03")
            else:
                os.kill(child, ending)
            lines = b"".join(iter(lambda: read(terminal), b"")).decode().splitlines()
            assert lines[-2].startswith("Hole "), lines
            assert lines[-1] == f"rocklog: the log so far is saved in {name}", lines

        assert os.waitstatus_to_exitcode(os.waitpid(child, 0)[1]) == exit_code
        with open(name) as log:
            zones = [row.split(",")[1:3] for row in log][1:]
        assert zones == [["0.00", depth], [depth, "12.00"]], zones
        assert len(os.listdir(folder)) == number
