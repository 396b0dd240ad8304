#!/usr/bin/env python3
"""Freezes the relay while a probe, and then an echo, waits in its socket's queue.

A simulated network doesn't stamp a datagram as it joins the queue, so only this can show that the
real wait is removed. Both stations read this machine's clock, so their true offset is 0.

What's left of each way, once the hold is removed, can't be negative. Nor can it be more than the
time for which the relay wasn't known to be frozen. A busy machine only widens that allowance, so
this goes on until several exchanges have been checked against a narrow one.
"""
import os
import signal
import time

from harness import Client, relay, token

US, MS = 10**3, 10**6  # in nanoseconds, as all times are here
ROUNDING = 5 * US  # The relay times a hold by four readings, each to the microsecond.
NARROW = 1 * MS
now = time.monotonic_ns


def send_while_frozen(process, seconds, send):
    """Calls `send` with its stamp. Returns that, and the least that the datagram was held for."""
    process.send_signal(signal.SIGSTOP)
    os.waitpid(process.pid, os.WUNTRACED)
    stamp = now()
    send(stamp)
    queued = now()
    time.sleep(seconds)
    held = now() - queued
    process.send_signal(signal.SIGCONT)
    return stamp, held


def check_exchange(process, ann, bob):
    """Returns the wider of the two ways' allowances."""
    exchange, _ = ann.wait_for("start")
    t1, probe_held = send_while_frozen(process, 0.2, lambda t1: ann.send("probe", exchange, t1))
    bob.wait_for("probe")
    t2 = now()
    t3, echo_held = send_while_frozen(process, 0.05, lambda t3: bob.send("echo", exchange, t2, t3))
    ann.wait_for("echo")
    t4 = now()
    ann.send("done", exchange, t4)

    offset, delay = map(int, ann.wait_for("offset")[2:])
    there, back = (delay + 2 * offset) // 2000, (delay - 2 * offset) // 2000
    most_there, most_back = t2 - t1 - probe_held, t4 - t3 - echo_held
    print(f"there {there} ns of at most {most_there}, back {back} ns of at most {most_back}")
    assert -ROUNDING <= there <= most_there + ROUNDING
    assert -ROUNDING <= back <= most_back + ROUNDING
    return max(most_there, most_back)


with relay(["ann", "bob", "cy"], "--interval", "4s") as process:
    ann, bob, cy = Client(), Client(), Client()
    narrow_checks = 0
    for _ in range(12):
        for name, station in [("ann", ann), ("bob", bob), ("cy", cy)]:
            station.send("hello", token(name))
        narrow_checks += check_exchange(process, ann, bob) < NARROW
        if narrow_checks == 3:
            break

    assert narrow_checks > 0, "this machine is too busy to check a hold to a millisecond"
