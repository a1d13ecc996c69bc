#!/usr/bin/env python3
"""A thief floods the history with one-byte downloads, and responders still have to do their work.

Usage: slow/flood.py PROGRAM. It takes four minutes on a fast disk, and a few GB of memory.
"""
import multiprocessing
import os
import socket
import sys
import tempfile

sys.dont_write_bytecode = True
from large import RESPONDER, Client, start, timed

DOWNLOADS = 6_000_000
PROCESSES = 4
CONNECTIONS = 50


def read_bytes(port, secret, file, offsets):
    """It writes its own requests, since http.client would take several times as long."""
    connections = [socket.create_connection(("127.0.0.1", port)) for _ in range(CONNECTIONS)]
    head = f"GET /files/{file} HTTP/1.1\r\nhost: localhost\r\nauthorization: Bearer {secret}\r\n"
    for first in range(0, len(offsets), CONNECTIONS):
        batch = list(zip(connections, offsets[first:first + CONNECTIONS]))
        for connection, offset in batch:
            connection.sendall(f"{head}range: bytes={offset}-{offset}\r\n\r\n".encode())
        for connection, _ in batch:
            reply = b""
            while not reply.endswith(b"\r\n\r\nx"):
                part = connection.recv(4096)
                reply += part
                assert part and reply.startswith(b"HTTP/1.1 206"), reply


def flood(port):
    responder = Client(port, RESPONDER)
    token = responder.call("POST", "/tokens", {"machine": "laptop"})
    file = Client(port, token["secret"]).call("POST", "/files?name=keys", b"x" * 2 * DOWNLOADS)["id"]

    # No two ranges touch, so none can be merged.
    offsets = range(0, 2 * DOWNLOADS, 2)
    jobs = [(port, token["secret"], file, offsets[i::PROCESSES]) for i in range(PROCESSES)]
    with multiprocessing.Pool(PROCESSES) as pool:
        timed(f"{DOWNLOADS} downloads", lambda: pool.starmap(read_bytes, jobs))

    responder = Client(port, RESPONDER)
    report = {"token": token["id"], "since": "2000-01-01T00:00:00Z"}
    summary = timed("report the leak", lambda: responder.call("POST", "/leaks", report))
    assert summary["exposed_bytes"] == DOWNLOADS and summary["quarantined_files"] == 1

    # Every route that reads a leak or decides about it has to work, and give the whole answer.
    leak = f"/leaks/{token['id']}"

    def call(method, path, body=None):
        return timed(f"{method} {path}", lambda: Client(port, RESPONDER).call(method, leak + path, body))

    assert call("GET", "") == summary
    assert [held["file"] for held in call("GET", "/quarantine")["files"]] == [file]
    assert [link["file"] for link in call("GET", f"/quarantine/{file}")["chain"]] == [file]
    assert [found["machine"] for found in call("GET", "/machines")["machines"]] == ["laptop"]
    (exposed,) = call("GET", "/exposure")["files"]
    assert exposed["exposed_bytes"] == len(exposed["ranges"]) == DOWNLOADS
    assert all(span == {"start": at, "end": at + 1} for span, at in zip(exposed["ranges"], offsets))

    rebuilt = "2001-01-01T00:00:00Z"
    call("PATCH", "", {"since": "2002-01-01T00:00:00Z"})
    call("POST", "/rebuilds", {"machine": "laptop", "at": rebuilt})
    call("DELETE", f"/rebuilds?machine=laptop&at={rebuilt}")
    for method, held in [("PUT", 0), ("DELETE", 1)]:
        call(method, f"/cleared/{file}")
        assert call("GET", "")["quarantined_files"] == held


def main():
    with socket.create_server(("127.0.0.1", 0)) as probe:
        port = probe.getsockname()[1]

    with tempfile.TemporaryDirectory() as folder:
        server = start(os.path.abspath(sys.argv[1]), folder, port)
        try:
            flood(port)
        finally:
            server.kill()
            server.wait()


if __name__ == "__main__":
    main()
