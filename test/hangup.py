#!/usr/bin/env python3
"""A finished log is saved even if the connection drops while it's being printed."""
import os

from on_terminal import read_until, start

ZONES = 2000  # Their log is more than a terminal holds, so printing has to wait for a reader.

with open("layers.csv", "w") as core:
    core.write("from_m,to_m,recovered_m,hardness,fractures,copper\n")
    for top in range(ZONES):
        core.write(f"{top},{top + 1},1,{top},,\n")

child, terminal = start("layers.csv", "-m", "1", "--out", "layers-log.csv")
read_until(terminal, b"Boundary")
os.write(terminal, b"a" * (ZONES - 1) + b"q")
read_until(terminal, b"Fractures  Copper\r\n")
os.close(terminal)
os.waitpid(child, 0)

with open("layers-log.csv") as log:
    zones = log.read().splitlines()[1:]
assert zones == [
    f"{top + 1},{top}.00,{top + 1}.00,1.00,1.00,100.0,{top}.000000,,,1.00,0.00,0.00"
    for top in range(ZONES)
]
