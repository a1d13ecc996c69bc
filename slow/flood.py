#!/usr/bin/env python3
"""A thief floods the history with one-byte downloads, and responders still have to do their work.

Usage: slow/flood.py PROGRAM. It takes four minutes on a fast disk, and a few GB of memory.
"""
import os
import sys

sys.dont_write_bytecode = True
sys.path.append(os.path.join(os.path.dirname(__file__), "../test"))
from harness import Server, timed

DOWNLOADS = 6_000_000


def flood(server):
    token = server.new_token("laptop")
    file = server.upload(token, "keys", b"x" * 2 * DOWNLOADS)

    # No two ranges touch, so none can be merged.
    offsets = range(0, 2 * DOWNLOADS, 2)
    timed(f"{DOWNLOADS} downloads", lambda: server.read_bytes(token, file, offsets))

    summary = timed("report the leak", lambda: server.report(token)).result
    assert summary["exposed_bytes"] == DOWNLOADS and summary["quarantined_files"] == 1

    # Every route that reads a leak or decides about it has to work, and give the whole answer.
    def call(method, path, body=None):
        status = 200 if method == "GET" else 204
        return timed(f"{method} {path}", lambda: server.expect(status, method, f"/leaks/{token.id}{path}", body)).result

    assert call("GET", "") == summary
    assert [held["file"] for held in call("GET", "/quarantine")["files"]] == [file]
    assert [link["file"] for link in call("GET", f"/quarantine/{file}")["chain"]] == [file]
    assert [found["machine"] for found in call("GET", "/machines")["machines"]] == ["laptop"]
    (exposed,) = call("GET", "/exposure")["files"]
    assert exposed["exposed_bytes"] == len(exposed["ranges"]) == DOWNLOADS
    assert all(span == {"start": at, "end": at + 1} for span, at in zip(exposed["ranges"], offsets))

    rebuilt = "2001-01-01T00:00:00Z"
    call("PATCH", "", {"since": "2002-01-01T00:00:00Z"})
    call("POST", "/rebuilds", {"machine": "laptop", "at": rebuilt})
    call("DELETE", f"/rebuilds?machine=laptop&at={rebuilt}")
    for method, held in [("PUT", 0), ("DELETE", 1)]:
        call(method, f"/cleared/{file}")
        assert call("GET", "")["quarantined_files"] == held


with Server() as server:
    flood(server)
