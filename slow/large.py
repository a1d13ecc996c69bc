#!/usr/bin/env python3
"""Runs the largest file and a long history through the built server, and prints the times.

Usage: slow/large.py PROGRAM [DOWNLOADS]. It needs about 6 GB of free disk.
"""
import datetime
import hashlib
import multiprocessing.pool
import os
import statistics
import sys

sys.dont_write_bytecode = True
sys.path.append(os.path.join(os.path.dirname(__file__), "../test"))
from harness import Server, timed

DOWNLOADS = int(sys.argv[2]) if len(sys.argv) > 2 else 1_000_000
MAX_FILE = 4 << 30
QUOTA = 1 << 40
MACHINES = 64
CHAIN = 5000
LEAKS = 1000
PLANTED_SIZE = 1 << 20


def upload_largest(client, chunk):
    chunks = [chunk] * (MAX_FILE // len(chunk))
    return client.expect(201, "POST", "/files?name=largest", iter(chunks), content_length=str(MAX_FILE))


def downloaded_hash(client, file):
    return hashlib.file_digest(client.open("GET", f"/files/{file}"), "sha256").hexdigest()


def largest_file(client):
    chunk, sent = os.urandom(1 << 20), hashlib.sha256()
    for _ in range(MAX_FILE // len(chunk)):
        sent.update(chunk)
    stored = timed("upload 4 GiB", lambda: upload_largest(client, chunk)).result
    received = timed("download it", lambda: downloaded_hash(client, stored["id"])).result
    assert sent.hexdigest() == received == stored["sha256"]
    assert client.open("POST", "/files?name=over", content_length=str(MAX_FILE + 1)).status == 413
    client.close()


def promote_largest(server):
    """The largest file is promoted about as fast as an empty one, until it has used up the quota."""
    builder, release = (server.client(server.new_token(name).secret) for name in ["builder", "release"])
    empty = builder.expect(201, "POST", "/files?name=empty", b"")["id"]
    largest = upload_largest(builder, os.urandom(1 << 20))

    def seconds_to_promote(file):
        return timed(None, lambda: release.expect(201, "POST", f"/files/{file}/promote?name=app")).seconds

    times = [(seconds_to_promote(empty), seconds_to_promote(largest["id"])) for _ in range(QUOTA // MAX_FILE)]
    small, large = (statistics.median(column) for column in zip(*times))
    print(f"{large:7.4f} s  promote 4 GiB, and {small:.4f} s for an empty file", flush=True)
    assert large < 2 * small
    release.expect(409, "POST", f"/files/{largest['id']}/promote?name=app")

    newest = builder.expect(200, "GET", "/files?name=app&limit=1")["files"][0]["id"]
    assert downloaded_hash(builder, newest) == largest["sha256"]


def decide_at_once(server, leaked):
    """Decisions that come together mustn't take much longer than they would in turn."""
    def record_rebuild(number):
        server.rebuild(leaked, f"m{number}", datetime.datetime(2001, 1, 1, tzinfo=datetime.timezone.utc))

    in_turn = timed(f"{MACHINES} rebuilds in turn", lambda: [record_rebuild(i) for i in range(MACHINES)])
    with multiprocessing.pool.ThreadPool(MACHINES) as pool:
        at_once = timed(f"{MACHINES} rebuilds at once", lambda: pool.map(record_rebuild, range(MACHINES, 2 * MACHINES)))
    assert at_once.seconds < 2 * in_turn.seconds
    assert len(server.expect(200, "GET", f"/leaks/{leaked.id}")["rebuilds"]) == 2 * MACHINES


def large_download(server):
    """Stores 256 MiB, and returns a function that downloads it and says how long that took."""
    honest = server.new_token("honest")
    machine, file = server.client(honest.secret), server.upload(honest, "honest", bytes(256 << 20))

    def download():
        reply = machine.open("GET", f"/files/{file}")
        assert reply.status == 200
        while reply.read(1 << 20):
            pass

    return lambda: timed(None, download).seconds


def download_among_leaks(server):
    """A large download mustn't get slower with each leak that could hold its file.

    A machine's own speed can drift by half within seconds. So each download is compared with one
    that's made just before it, from a server that has no leaks.
    """
    for number in range(LEAKS):
        server.report(server.new_token(f"leaked{number}"))
    with Server() as other:
        without_leaks, among_leaks = large_download(other), large_download(server)
        times = [(without_leaks(), among_leaks()) for _ in range(25)]
    ratio = statistics.median(among / without for without, among in times)
    print(f"{ratio:7.2f} x  as long to download 256 MiB among {LEAKS} leaks as with none", flush=True)
    assert ratio < 1.5


def long_history(server):
    tokens = [server.new_token(f"m{i}") for i in range(CHAIN)]
    stolen = tokens[0]
    largest_file(server.client(stolen.secret))
    planted = server.upload(stolen, "planted", b"x" * PLANTED_SIZE)

    def pass_along():
        latest = planted
        for token in tokens[1:]:
            machine = server.client(token.secret)
            machine.expect(206, "GET", f"/files/{latest}", range="bytes=0-0")
            latest = machine.expect(201, "POST", "/files?name=built", b"x")["id"]
        return latest

    last = timed(f"pass a file through {CHAIN} machines", pass_along).result

    # The leaked token makes every one of these, and no two of its ranges touch unless they're equal.
    offsets = [2 * i % PLANTED_SIZE for i in range(DOWNLOADS)]
    timed(f"{DOWNLOADS} downloads", lambda: server.read_bytes(stolen, planted, offsets))

    summary = timed("report the leak", lambda: server.report(stolen)).result
    assert summary["exposed_bytes"] == MAX_FILE + len(set(offsets))
    assert summary["quarantined_files"] == CHAIN + 1

    leak = f"/leaks/{stolen.id}"
    for path in ["exposure", "quarantine?limit=1000", "machines"]:
        timed(path, lambda: server.expect(200, "GET", f"{leak}/{path}"))
    chain = timed("the longest chain", lambda: server.expect(200, "GET", f"{leak}/quarantine/{last}")).result
    assert len(chain["chain"]) == CHAIN
    timed("list files", lambda: server.expect(200, "GET", "/files?limit=1000"))

    reader = server.client(tokens[1].secret)
    timed("1000 refused downloads", lambda: [reader.expect(423, "GET", f"/files/{last}") for _ in range(1000)])
    timed("clear a file", lambda: server.expect(204, "PUT", f"{leak}/cleared/{planted}"))
    assert server.held_count(stolen) == 1
    decide_at_once(server, stolen)

    with open(f"/proc/{server.process.pid}/status") as status:
        print(next(line for line in status if line.startswith("VmHWM")).strip())
    timed("restart", server.restart)
    assert server.held_count(stolen) == 1


# Each has a store of its own. The first one's reports would each trace the long history, whose leak
# would hold the second one's promotions.
for check in [download_among_leaks, promote_largest, long_history]:
    with Server() as server:
        check(server)
