#!/usr/bin/env python3
# Runs the built program, $PROGRAM, on descriptions far larger than any real payment's.
import os
import subprocess

HEAD = ["sides a, b", "bank Ash plays a", "start s0", "finish end",
        "message pay", "message ok", "| ${id of pay}"]


def run(lines, *options):
    with open("in", "w") as file:
        file.write("\n".join(HEAD + lines))
    command = [os.environ["PROGRAM"], "in", *options]
    return subprocess.run(command, check=True, capture_output=True, text=True).stdout.splitlines()


def chain(length):
    lines = [f"states s{n}" for n in range(1, length)] + ["s0 -> s1: a sends pay to b"]
    lines += [f"s{n} -> s{n + 1}: b sends ok to a" for n in range(1, length - 1)]
    return lines + [f"s{length - 1} -> end: a resends pay to b"]


def fan(width):
    lines = []
    for n in range(1, width + 1):
        lines += [f"states s{n}", f"s0 -> s{n}: a sends pay to b", f"s{n} -> end: b sends ok to a"]
    return lines


assert run(chain(100_000))[1] == "1 test, covering 100,000 of 100,000 transitions"
assert run(fan(50_000))[1] == "50,000 tests, covering 100,000 of 100,000 transitions"

run(fan(1_000), "--out", "out")
assert len(os.listdir("out/banks/Ash/messages")) == 2_000
assert open("out/simulator/messages/T1000-M02-ok.txt").read() == "T1000-M01\n"
