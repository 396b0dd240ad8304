#!/usr/bin/env python3
"""Starts 64 sample clients at once, on a report of 27 pages. That's 8 s of the relay's limit."""
from concurrent.futures import ThreadPoolExecutor

from harness import FULL_ROSTER, as_team, relay

with relay(FULL_ROSTER, "--spans", "10,100,1000,10000"), ThreadPoolExecutor(64) as pool:
    readers = [pool.submit(as_team, "report", timeout=60) for _ in range(64)]
    assert [len(reader.result()) for reader in readers] == [325] * 64
