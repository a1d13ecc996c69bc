#!/usr/bin/env python3
"""Recording thousands of reproductions has to take about as long as a few decisions.

Usage: slow/reproduce.py PROGRAM [PAIRS]. It takes a few minutes.
"""
import os
import sys

sys.dont_write_bytecode = True
sys.path.append(os.path.join(os.path.dirname(__file__), "../test"))
from harness import Server, request, timed

PAIRS = int(sys.argv[2]) if len(sys.argv) > 2 else 5000
DOWNLOADS = 2_000_000
LINE = 1000
LEAKS = 1000
REPRODUCED_LEAKS = 20
FEW = 5


def make_line(server):
    """Each copy is built from the file before, so each reproduction rests on all the earlier ones."""
    stolen, builder = server.new_token("line-thief"), server.new_token("line-builder")
    files = [server.upload(stolen, f"line{i}") for i in range(LINE)]
    for i, file in enumerate(files):
        server.upload(builder, f"line{i}")
        assert server.fetch(builder, file) == 200
    server.report(stolen)
    for file in files:
        assert [paired for paired, _ in server.reproduce(stolen, builder)] == [file]
    return stolen, builder, files[0]


def add_leaks(server):
    for number in range(LEAKS):
        server.report(server.new_token(f"leaked{number}"))
    for number in range(REPRODUCED_LEAKS):
        stolen, builder = server.new_token(f"thief{number}"), server.new_token(f"builder{number}")
        for token in [stolen, builder]:
            server.upload(token, f"old{number}")
        server.report(stolen)
        assert len(server.reproduce(stolen, builder)) == 1


def add_downloads(server, token):
    file = server.upload(token, "source")
    timed(f"{DOWNLOADS} downloads", lambda: server.read_bytes(token, file, [0] * DOWNLOADS))


def upload_libraries(server, token):
    """Returns the first one's id."""
    first = server.upload(token, "lib0")
    assert server.flood(request(token, "POST", f"/files?name=lib{i}", b"x") for i in range(1, PAIRS)) == PAIRS - 1
    return first


def record_many(server):
    """Returns the time of a decision, and of recording the pairs."""
    stolen, clean = server.new_token("laptop"), server.new_token("clean")
    first = timed(f"upload {PAIRS} files", lambda: upload_libraries(server, stolen)).result
    upload_libraries(server, clean)
    server.report(stolen)
    leak = f"/leaks/{stolen.id}"
    decision = max(timed(f"{method} a clearance", lambda: server.expect(204, method, f"{leak}/cleared/{first}")).seconds
                   for method in ["PUT", "DELETE"])
    recording = timed(f"record {PAIRS} pairs", lambda: server.reproduce(stolen, clean)).seconds
    assert server.held_count(stolen) == 0
    timed("list a page of them", lambda: server.expect(200, "GET", f"{leak}/reproductions?limit=1000"))
    timed("withdraw one", lambda: server.expect(204, "DELETE", f"{leak}/reproductions/{first}"))
    assert server.held_count(stolen) == 1
    timed("report the clean machine's token", lambda: server.report(clean))
    assert server.held_count(stolen) == PAIRS
    return decision, recording


def long_history(server):
    add_downloads(server, server.new_token("clean"))
    decision, recording = record_many(server)
    assert recording < FEW * decision


def long_line(server):
    stolen, builder, first = timed(f"a line of {LINE} reproductions", lambda: make_line(server)).result
    add_downloads(server, server.new_token("clean"))
    decision, recording = record_many(server)
    path = f"/leaks/{stolen.id}/reproductions/{first}"
    withdrawal = timed("withdraw the line's first", lambda: server.expect(204, "DELETE", path)).seconds
    assert server.held_count(stolen) == 2 * LINE - 1
    return_of_line = timed("record it again", lambda: server.reproduce(stolen, builder)).seconds
    assert server.held_count(stolen) == 0
    assert max(recording, withdrawal, return_of_line) < FEW * decision


def many_leaks(server):
    timed(f"{LEAKS} leaks, and {REPRODUCED_LEAKS} with reproductions", lambda: add_leaks(server))
    _, recording = record_many(server)

    # A decision takes next to no time on so short a history. So a pair is timed against a listed
    # file, since every leak is asked about both.
    listing = timed("list 1000 files", lambda: server.expect(200, "GET", "/files?limit=1000")).seconds
    assert recording / PAIRS < listing / 1000 / 2


for scene in [long_history, long_line, many_leaks]:
    print(scene.__name__.replace("_", " "), flush=True)
    with Server() as server:
        scene(server)
