#!/usr/bin/env python3
"""Runs 64 stations with the longest names and four spans, which all read in every 16th round.

A busy machine can make an exchange late, so this goes on until every clock has six samples at every
span. But the relay's socket mustn't drop a single datagram. Then the wanderer is forgotten, and
then all of the others.
"""
from harness import FULL_ROSTER, PORT, Laboratory, as_team, relay, report

SPANS = ["2", "4", "8", "16"]


def dropped():
    with open("/proc/net/udp") as sockets:
        return [int(row[-1]) for row in map(str.split, sockets) if row[1].endswith(f":{PORT:04X}")]


with relay(FULL_ROSTER, "--interval", "100ms", "--spans", ",".join(SPANS)):
    lab = Laboratory(FULL_ROSTER, FULL_ROSTER[40], lambda opener, responder: 0)
    for _ in range(12):
        lab.run(4)
        lines = [line for line in report() if line[0] == "span"]
        fewest = min(int(line[5].removeprefix("samples=")) for line in lines if line[2] == "clock")
        if fewest >= 6:
            break

    print(lab.offsets_checked, "offsets checked", lines[:2])
    assert dropped() == [0]
    assert fewest >= 6
    assert [line[1] for line in lines] == [span for span in SPANS for _ in range(65)]
    assert lines[1][:4] == ["span", "2", "clock", FULL_ROSTER[40]]

    assert as_team("forget", FULL_ROSTER[40]) == [["forgot", FULL_ROSTER[40]]]
    named = [line for line in report() if FULL_ROSTER[40] in line and line[0] != "link"]
    assert len(named) == 5 and all("samples=0" in line for line in named), named
    for name in FULL_ROSTER:
        assert as_team("forget", name) == [["forgot", name]]
    assert sum("samples=0" in line for line in report()) == 5 * 64
