#!/usr/bin/env python3
"""Runs 64 stations with the longest names until the history is full, with every link bad."""
import time

from harness import Laboratory, relay, report

NAMES = [f"station-{number:024}" for number in range(64)]

with relay(NAMES, "--interval", "50ms") as process:
    lab = Laboratory(NAMES, NAMES[40], lambda opener, responder: 10**9)
    for _ in range(13):
        lab.run(4)

    began = time.monotonic()
    lines = report()
    print(f"{lab.offsets_checked} offsets checked, {len(lines)} lines in", time.monotonic() - began)
    assert lines[0] == ["verdict", "wandering", NAMES[40]], lines[:3]
    assert sorted(line[1] for line in lines if line[0] == "clock") == NAMES
    assert sum(line[0] == "link" for line in lines) > 1000
    print(*(line for line in open(f"/proc/{process.pid}/status") if "VmHWM" in line))
