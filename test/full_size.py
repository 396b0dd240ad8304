#!/usr/bin/env python3
"""Runs 64 stations with the longest names until the history is full, with every link bad.

The report is then too long to read within a round, and is read while a dashboard polls the verdict.
"""
import threading
import time

from harness import FULL_ROSTER, Client, Laboratory, relay, report, token

ROUNDS_KEPT = 1000


def rounds_ended():
    reader = Client()
    reader.send("report", token("tess"))
    return int(reader.wait_for("report")[0].removeprefix("round="))


def poll_verdict():
    dashboard = Client()
    for _ in range(120):
        dashboard.send("report", token("tess"))
        time.sleep(0.25)


with relay(FULL_ROSTER, "--interval", "30ms") as process:
    lab = Laboratory(FULL_ROSTER, FULL_ROSTER[40], lambda opener, responder: 10**9)
    while rounds_ended() <= ROUNDS_KEPT:
        lab.run(2)

    threading.Thread(target=poll_verdict, daemon=True).start()
    began = time.monotonic()
    lines = report()
    print(f"{lab.offsets_checked} offsets checked, {len(lines)} lines in", time.monotonic() - began)
    assert lines[0] == ["verdict", "wandering", FULL_ROSTER[40]], lines[:3]
    assert sorted(line[1] for line in lines if line[0] == "clock") == FULL_ROSTER
    for line in lines[1:65]:
        assert line[5].startswith("path=") and line[6:] == ["impossible=0"], line
    assert sum(line[0] == "link" for line in lines) > 1000
    print(*(line for line in open(f"/proc/{process.pid}/status") if "VmHWM" in line))
