#!/usr/bin/env python3
"""Recording thousands of reproductions has to take about as long as a few decisions.

Usage: slow/reproduce.py PROGRAM [PAIRS]. It takes a few minutes.
"""
import multiprocessing
import multiprocessing.pool
import os
import socket
import sys
import tempfile
import time

sys.dont_write_bytecode = True
from flood import PROCESSES, read_bytes
from large import RESPONDER, Client, start, timed

DOWNLOADS = 2_000_000
LINE = 1000
LEAKS = 1000
REPRODUCED_LEAKS = 20
UPLOADERS = 64
FEW = 5


class Store:
    def __init__(self, port):
        self.port = port

    def call(self, method, path, body=None):
        return Client(self.port, RESPONDER).call(method, path, body)

    def new_token(self, machine):
        return self.call("POST", "/tokens", {"machine": machine})

    def upload(self, token, names):
        def send(part):
            client = Client(self.port, token["secret"])
            return [client.call("POST", f"/files?name={name}", b"x")["id"] for name in part]

        with multiprocessing.pool.ThreadPool(min(UPLOADERS, len(names))) as pool:
            return sum(pool.map(send, [names[i::UPLOADERS] for i in range(UPLOADERS)]), [])

    def report(self, token):
        self.call("POST", "/leaks", {"token": token["id"], "since": "2000-01-01T00:00:00Z"})
        return f"/leaks/{token['id']}"

    def reproduce(self, leak, token):
        return self.call("POST", f"{leak}/reproductions", {"token": token["id"]})["reproduced"]

    def held(self, leak):
        return self.call("GET", leak)["quarantined_files"]


def seconds(label, work):
    began = time.monotonic()
    timed(label, work)
    return time.monotonic() - began


def make_line(store):
    """Each copy is built from the file before, so each reproduction rests on all the earlier ones."""
    stolen, builder = store.new_token("line-thief"), store.new_token("line-builder")
    thief, machine = Client(store.port, stolen["secret"]), Client(store.port, builder["secret"])
    files = [thief.call("POST", f"/files?name=line{i}", b"x")["id"] for i in range(LINE)]
    for i, file in enumerate(files):
        machine.call("POST", f"/files?name=line{i}", b"x")
        machine.call("GET", f"/files/{file}")
    leak = store.report(stolen)
    for file in files:
        assert [pair["file"] for pair in store.reproduce(leak, builder)] == [file]
    return leak, builder, files[0]


def add_leaks(store):
    for number in range(LEAKS):
        store.report(store.new_token(f"leaked{number}"))
    for number in range(REPRODUCED_LEAKS):
        stolen, builder = store.new_token(f"thief{number}"), store.new_token(f"builder{number}")
        for token in [stolen, builder]:
            store.upload(token, [f"old{number}"])
        assert len(store.reproduce(store.report(stolen), builder)) == 1


def flood(store, token):
    file = Client(store.port, token["secret"]).call("POST", "/files?name=source", b"x")["id"]
    jobs = [(store.port, token["secret"], file, [0] * (DOWNLOADS // PROCESSES))] * PROCESSES
    with multiprocessing.Pool(PROCESSES) as pool:
        timed(f"{DOWNLOADS} downloads", lambda: pool.starmap(read_bytes, jobs))


def record_many(store, pairs):
    """Returns the time of a decision, and of recording the pairs."""
    stolen, clean = store.new_token("laptop"), store.new_token("clean")
    names = [f"lib{i}" for i in range(pairs)]
    files = timed(f"upload {pairs} files", lambda: store.upload(stolen, names))
    store.upload(clean, names)
    leak = store.report(stolen)
    decision = max(seconds(f"{method} a clearance", lambda: store.call(method, f"{leak}/cleared/{files[0]}"))
                   for method in ["PUT", "DELETE"])
    recording = seconds(f"record {pairs} pairs", lambda: store.reproduce(leak, clean))
    assert store.held(leak) == 0
    timed("list a page of them", lambda: store.call("GET", f"{leak}/reproductions?limit=1000"))
    timed("withdraw one", lambda: store.call("DELETE", f"{leak}/reproductions/{files[0]}"))
    assert store.held(leak) == 1
    timed("report the clean machine's token", lambda: store.report(clean))
    assert store.held(leak) == pairs
    return decision, recording


def long_history(store, pairs):
    flood(store, store.new_token("clean"))
    decision, recording = record_many(store, pairs)
    assert recording < FEW * decision


def long_line(store, pairs):
    leak, builder, first = timed(f"a line of {LINE} reproductions", lambda: make_line(store))
    flood(store, store.new_token("clean"))
    decision, recording = record_many(store, pairs)
    withdrawal = seconds("withdraw the line's first", lambda: store.call("DELETE", f"{leak}/reproductions/{first}"))
    assert store.held(leak) == 2 * LINE - 1
    return_of_line = seconds("record it again", lambda: store.reproduce(leak, builder))
    assert store.held(leak) == 0
    assert max(recording, withdrawal, return_of_line) < FEW * decision


def many_leaks(store, pairs):
    timed(f"{LEAKS} leaks, and {REPRODUCED_LEAKS} with reproductions", lambda: add_leaks(store))
    _, recording = record_many(store, pairs)

    # A decision takes next to no time on so short a history. So a pair is timed against a listed
    # file, since every leak is asked about both.
    listing = seconds("list 1000 files", lambda: store.call("GET", "/files?limit=1000"))
    assert recording / pairs < listing / 1000 / 2


def main():
    pairs = int(sys.argv[2]) if len(sys.argv) > 2 else 5000
    with socket.create_server(("127.0.0.1", 0)) as probe:
        port = probe.getsockname()[1]

    for scene in [long_history, long_line, many_leaks]:
        print(scene.__name__.replace("_", " "), flush=True)
        with tempfile.TemporaryDirectory() as folder:
            server = start(os.path.abspath(sys.argv[1]), folder, port)
            try:
                scene(Store(port), pairs)
            finally:
                server.kill()
                server.wait()


if __name__ == "__main__":
    main()
