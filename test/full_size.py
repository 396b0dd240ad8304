#!/usr/bin/env python3
"""Runs 64 stations with the longest names until the history is full, with every link bad.

The report is then too long to read within a round, and is read while a dashboard polls the verdict.
"""
import threading
import time

from harness import Client, Laboratory, relay, report, token

NAMES = [f"station-{number:024}" for number in range(64)]


def poll_verdict():
    dashboard = Client()
    for _ in range(120):
        dashboard.send("report", token("tess"))
        time.sleep(0.25)


with relay(NAMES, "--interval", "50ms") as process:
    lab = Laboratory(NAMES, NAMES[40], lambda opener, responder: 10**9)
    for _ in range(13):
        lab.run(4)

    threading.Thread(target=poll_verdict, daemon=True).start()
    began = time.monotonic()
    lines = report()
    print(f"{lab.offsets_checked} offsets checked, {len(lines)} lines in", time.monotonic() - began)
    assert lines[0] == ["verdict", "wandering", NAMES[40]], lines[:3]
    assert sorted(line[1] for line in lines if line[0] == "clock") == NAMES
    for line in lines[1:65]:
        assert line[5].startswith("path=") and line[6:] == ["impossible=0"], line
    assert sum(line[0] == "link" for line in lines) > 1000
    print(*(line for line in open(f"/proc/{process.pid}/status") if "VmHWM" in line))
