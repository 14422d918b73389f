#!/usr/bin/env python3
"""Reviews a 2 km hole, scanned at every centimeter, in the built program on a pseudo-terminal."""
import os

from on_terminal import read, read_until, start

# The top, the bottom and the readings of each rock. The core from 800 m to 810 m is lost.
ROCKS = [
    (0, 500, "20,12,0.1"),
    (500, 800, "50,4,1.5"),
    (810, 1200, "50,4,1.5"),
    (1200, 1700, "60,4,0.5"),
    (1700, 2000, "68,4,0.5"),
]
UP = b"\x1b[A"

with open("core.csv", "w") as core:
    core.write("from_m,to_m,recovered_m,hardness,fractures,copper\n")
    for top, bottom, readings in ROCKS:
        for cm in range(top * 100, bottom * 100):
            core.write(f"{cm / 100:.2f},{(cm + 1) / 100:.2f},0.01,{readings}\n")

child, terminal = start("core.csv", "--out", "log.csv")
read_until(terminal, b"500.00")

# Accept the first contact, shift the second and accept it, and refuse the third.
os.write(terminal, b"a" + UP + b"ar")

# Place boundaries at 100 m and 200 m, take out the first, move the second up 3 cm, and finish.
os.write(terminal, b"g100\rag200\rapxnm" + UP * 3 + b"aqq")
output = b""
while piece := read(terminal):
    output += piece

assert os.waitpid(child, 0)[1] == 0, output
assert b"Hole 0.00 2000.00 2000.00 1990.00 99.5" in b" ".join(output.split()), output
with open("log.csv") as log:
    zones = log.read().splitlines()[1:]
assert zones == [
    "1,0.00,199.97,199.97,199.97,100.0,20.000000,12.000000,0.100000,199.97,199.97,199.97",
    "2,199.97,500.00,300.03,300.03,100.0,20.000000,12.000000,0.100000,300.03,300.03,300.03",
    "3,500.00,1199.99,699.99,689.99,98.5,50.000000,4.000000,1.500000,689.99,689.99,689.99",
    "4,1199.99,2000.00,800.01,800.01,100.0,62.999837,4.000000,0.500012,800.01,800.01,800.01",
], zones
