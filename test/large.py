#!/usr/bin/env python3
# Runs the built program, $PROGRAM, on descriptions far larger than any real payment's.
import os
import resource
import shutil
import subprocess

HEAD = ["sides a, b", "bank Ash plays a", "start s0", "finish end",
        "message pay", "message ok", "| ${id of pay}"]


def run(lines, *options):
    with open("in", "w") as file:
        file.write("\n".join(HEAD + lines))
    command = [os.environ["PROGRAM"], "in", *options]
    return subprocess.run(command, check=True, capture_output=True, text=True).stdout.splitlines()


def seconds_to_write(lines):
    """The program's own processor time, which a busy machine or a slow disk hardly changes."""
    shutil.rmtree("out", ignore_errors=True)
    before = resource.getrusage(resource.RUSAGE_CHILDREN).ru_utime
    run(lines, "--out", "out")
    return resource.getrusage(resource.RUSAGE_CHILDREN).ru_utime - before


def chain(length, event="b sends ok to a"):
    lines = [f"states s{n}" for n in range(1, length)] + ["s0 -> s1: a sends pay to b"]
    lines += [f"s{n} -> s{n + 1}: {event}" for n in range(1, length - 1)]
    return lines + [f"s{length - 1} -> end: a resends pay to b"]


def fan(width):
    lines = []
    for n in range(1, width + 1):
        lines += [f"states s{n}", f"s0 -> s{n}: a sends pay to b", f"s{n} -> end: b sends ok to a"]
    return lines


assert run(chain(100_000))[1] == "1 test, covering 100,000 of 100,000 transitions"
assert run(fan(50_000))[1] == "50,000 tests, covering 100,000 of 100,000 transitions"

run(fan(1_000), "--out", "out")
assert len(os.listdir("out/banks/Ash/messages")) == 2_000
assert open("out/simulator/messages/T1000-M02-ok.txt").read() == "T1000-M01\n"

seconds = seconds_to_write(chain(100_000, "a resends pay to b"))
assert seconds < 15, f"a test of 100,000 duplicates took {seconds:.0f} s to write"
assert "100000. SEND an exact duplicate of pay to b.\n        Id T001-M01," in open(
    "out/banks/Ash/T001-a.txt").read()

# Whatever a step does, it costs about as much as a new message, however many steps came before.
usual = seconds_to_write(chain(30_000, "a sends pay to b"))
for event in ["b sends ok to a", "a sends ok to b, dropped", "a resends pay to b",
              "a resends pay to b, dropped", "a times out after 1s", "a does a review"]:
    seconds = seconds_to_write(chain(30_000, event))
    assert seconds < 4 * usual, f"`{event}` took {seconds:.1f} s, and new messages {usual:.1f} s"

# A sheet of 50,000 rows, whose scripts all differ or are all the same. A new bank renumbers them.
payment = "s0 -> end: a sends pay to b"
distinct = [line for n in range(50_000) for line in [payment, f"check a: {n}"]]
for lines, counts in [(distinct, "49,999 1"), ([payment] * 50_000, "0 50,000")]:
    os.makedirs("round", exist_ok=True)
    with open("round/as-issued.txt", "w") as file:
        file.write("\n".join(HEAD + ["bank Elm plays a"] + lines))
    with open("round/results.csv", "w") as file:
        file.write("test,bank,result,note\nT100000,Elm as a,fail,late\n")
        file.writelines(f"T{n},Elm as a,pass,log {n}\n" for n in range(99_999, 50_000, -1))
    before = resource.getrusage(resource.RUSAGE_CHILDREN).ru_utime
    report = run(["bank Oak plays a", "bank Elm plays a"] + lines, "--results", "round")
    seconds = resource.getrusage(resource.RUSAGE_CHILDREN).ru_utime - before
    assert seconds < 10, f"a sheet of 50,000 rows took {seconds:.0f} s"
    assert " ".join(report[6].split()) == f"Elm as a {counts} 0 failed"
    assert report[-1].split() == "T150000 Elm as a failed late".split()

# With --remaining, 1,000 of 50,000 scripts are written.
with open("round/as-issued.txt", "w") as file:
    file.write("\n".join(HEAD + distinct))
with open("round/results.csv", "w") as file:
    file.write("test,bank,result,note\n")
    file.writelines(f"T{n:03},Ash as a,pass,\n" for n in range(1, 50_001) if n % 50)
before = resource.getrusage(resource.RUSAGE_CHILDREN).ru_utime
report = run(distinct, "--results", "round", "--out", "next", "--remaining")
seconds = resource.getrusage(resource.RUSAGE_CHILDREN).ru_utime - before
assert seconds < 10, f"--remaining took {seconds:.0f} s for 50,000 rows"
assert report[-1] == "Bank scripts written: 1,000 of 50,000"
assert set(os.listdir("next/banks/Ash")) == {"messages"} | {
    f"T{n:03}-a.txt" for n in range(50, 50_001, 50)}
