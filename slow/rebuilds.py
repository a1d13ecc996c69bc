#!/usr/bin/env python3
"""Decisions have to stay quick for a runner that's wiped after every job.

Usage: slow/rebuilds.py PROGRAM. It takes a few minutes.
"""
import itertools
import os
import sys
import time

sys.dont_write_bytecode = True
sys.path.append(os.path.join(os.path.dirname(__file__), "../test"))
from harness import Server, now, request, timed

JOBS = 1000
DOWNLOADS = 1_000_000


def downloads(token, files, count):
    return itertools.islice(itertools.cycle([request(token, "GET", f"/files/{file}") for file in files]), count)


with Server() as server:
    laptop, ci, tester = (server.new_token(machine) for machine in ["laptop", "ci", "tester"])
    lib = server.upload(laptop, "lib.a")
    built, wipes = [], []
    for job in range(JOBS):
        if job % 2 == 0:
            assert server.fetch(ci, lib) == 200
        built.append(server.upload(ci, f"job{job}"))
        assert server.flood(downloads(tester, built[-1:], 20)) == 20
        wipes.append(now())

    def record_rebuilds():
        deadline = time.monotonic() + 60
        for done, wiped in enumerate(wipes):
            server.rebuild(laptop, "ci", wiped)
            assert time.monotonic() < deadline, f"only {done} rebuilds were recorded in a minute"

    server.report(laptop)
    timed(f"record {JOBS} rebuilds", record_rebuilds)
    assert server.held_count(laptop) == 501

    assert server.flood(downloads(tester, built[1::2], DOWNLOADS)) == DOWNLOADS
    report = timed("report another token", lambda: server.report(server.new_token("other")))
    clearance = timed("clear a file", lambda: server.expect(204, "PUT", f"/leaks/{laptop.id}/cleared/{built[0]}"))
    assert clearance.seconds < 3 * report.seconds
    assert server.held_count(laptop) == 500
