#!/usr/bin/env python3
"""Resumes a 2 km hole with a zone for every centimeter, and saves it finished and unfinished."""
import os
import signal

from on_terminal import read, read_until, start

ZONES = 200_000
LEAVE_SCREEN = b"\x1b[?1049l"

with open("fine.csv", "w") as core, open("fine-first.csv", "w", newline="\r\n") as log:
    core.write("from_m,to_m,recovered_m,hardness,fractures,copper\n")
    log.write("zone,from_m,to_m,length_m,recovered_m,recovered_percent,hardness,fractures,copper,")
    log.write("hardness_measured_m,fractures_measured_m,copper_measured_m\n")
    for cm in range(ZONES):
        depths = f"{cm / 100:.2f},{(cm + 1) / 100:.2f}"
        core.write(f"{depths},0.01,{cm % 97},,\n")
        log.write(f"{cm + 1},{depths},0.01,0.01,100.0,{cm % 97}.000000,,,0.01,0.00,0.00\n")

child, terminal = start(
    "fine.csv", "-m", "0.01", "--resume", "fine-first.csv", "--out", "fine-second.csv"
)
read_until(terminal, b"Resumed")
os.write(terminal, b"uq")
while read(terminal):
    pass

assert os.waitpid(child, 0)[1] == 0
with open("fine-first.csv", "rb") as first, open("fine-second.csv", "rb") as second:
    assert second.read() == first.read()

# This save takes long enough for a second signal to arrive during it.
child, terminal = start(
    "fine.csv", "-m", "0.01", "--resume", "fine-first.csv", "--out", "fine-third.csv"
)
read_until(terminal, b"Resumed")
os.write(terminal, b"g0.01\rx")
read_until(terminal, b"Took")
os.kill(child, signal.SIGTERM)
read_until(terminal, LEAVE_SCREEN)
os.kill(child, signal.SIGTERM)
while read(terminal):
    pass

assert os.waitstatus_to_exitcode(os.waitpid(child, 0)[1]) == -signal.SIGTERM
with open("fine-third.csv.unfinished") as log:
    bottoms = [row.split(",")[2] for row in log][1:]
assert bottoms == [f"{cm / 100:.2f}" for cm in range(2, ZONES + 1)]
