#!/usr/bin/env python3
"""Finds a wandering clock and a bad link, while replies are lost or repeated and junk arrives."""
import random

from harness import Client, Laboratory, relay, report

NAMES = ["ann", "bob", "cy", "di", "eve"]
rng = random.Random(1)


def bias(opener, responder):
    return {("ann", "di"): 10**9, ("di", "ann"): -(10**9)}.get((opener, responder), 0)


def copies():
    return rng.choices([0, 1, 2], [2, 88, 10])[0]


with relay(NAMES, "--interval", "40ms", "--tolerance", "400ms"):
    lab = Laboratory(NAMES, "cy", bias, copies)
    stranger = Client()
    for _ in range(60):
        for size in range(0, 1000, 20):
            stranger.socket.send(rng.randbytes(size))
        lab.run(1)
        lines = report()
        links = [line[1:5] for line in lines if line[0] == "link"]
        if lines[0] != ["verdict", "none"] and len(links) == 7:
            break

    print(lab.offsets_checked, "offsets checked", lines)
    assert lines[0] == ["verdict", "wandering", "cy"]
    assert links[0] == ["ann", "di", "failed=3", "passed=0"]
    assert [link[2] for link in links[1:]] == ["failed=1"] * 6
