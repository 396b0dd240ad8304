#!/usr/bin/env python3
"""Freezes the relay while a probe, and then an echo, waits in its socket's queue.

A simulated network doesn't stamp a datagram as it joins the queue, so only this can show that the
wait is removed. Both stations read this machine's clock, so their true offset is 0.
"""
import os
import signal
import time

from harness import Client, relay, token

PS_PER_MS = 10**9


def send_while_frozen(process, seconds, send):
    process.send_signal(signal.SIGSTOP)
    os.waitpid(process.pid, os.WUNTRACED)
    send()
    time.sleep(seconds)
    process.send_signal(signal.SIGCONT)


with relay(["ann", "bob", "cy"], "--interval", "8s") as process:
    ann, bob, cy = Client(), Client(), Client()
    for name, station in [("ann", ann), ("bob", bob), ("cy", cy)]:
        station.send("hello", token(name))

    now = time.monotonic_ns
    exchange, _ = ann.wait_for("start")
    send_while_frozen(process, 2, lambda: ann.send("probe", exchange, now()))
    bob.wait_for("probe")
    t2 = now()
    send_while_frozen(process, 0.5, lambda: bob.send("echo", exchange, t2, now()))
    ann.wait_for("echo")
    ann.send("done", exchange, now())

    # Leaving in either wait would put the offset out by 250 ms or more.
    _, _, offset, delay = ann.wait_for("offset")
    print(f"offset {offset} ps, delay {delay} ps")
    assert abs(int(offset)) < 100 * PS_PER_MS and int(delay) < 200 * PS_PER_MS
