#!/usr/bin/env python3
"""Runs the largest file and a long history through the built server, and prints the times.

Usage: slow/large.py PROGRAM [DOWNLOADS]. It needs about 6 GB of free disk.
"""
import hashlib
import http.client
import json
import multiprocessing
import multiprocessing.pool
import os
import socket
import statistics
import subprocess
import sys
import tempfile
import time

RESPONDER = "a-responders-long-secret"
MAX_FILE = 4 << 30
QUOTA = 1 << 40
MACHINES = 64
CHAIN = 5000
LEAKS = 1000
PLANTED_SIZE = 1 << 20


class Client:
    def __init__(self, port, secret):
        self.connection = http.client.HTTPConnection("127.0.0.1", port, timeout=600)
        self.secret = secret

    def open(self, method, path, body=None, **headers):
        headers = {name.replace("_", "-"): value for name, value in headers.items()}
        if isinstance(body, dict):
            body, headers["content-type"] = json.dumps(body), "application/json"
        self.connection.request(method, path, body, {"authorization": f"Bearer {self.secret}", **headers})
        return self.connection.getresponse()

    def call(self, method, path, body=None, **headers):
        reply = self.open(method, path, body, **headers)
        content = reply.read()
        assert reply.status < 300, (method, path, reply.status, content)
        return json.loads(content) if "json" in reply.getheader("content-type", "") else content


def timed(label, work):
    began = time.monotonic()
    result = work()
    print(f"{time.monotonic() - began:7.2f} s  {label}", flush=True)
    return result


def start(program, folder, port):
    settings = {"RESPONDERS": f"rita:{RESPONDER}", "PORT": str(port), "DATA": folder}
    server = subprocess.Popen([program], env=settings, stdout=subprocess.PIPE, stderr=subprocess.DEVNULL)
    assert server.stdout.readline(), "the server didn't start"
    return server


def largest_file(client):
    chunk, sent, received = os.urandom(1 << 20), hashlib.sha256(), hashlib.sha256()
    chunks = [chunk] * (MAX_FILE // len(chunk))
    for part in chunks:
        sent.update(part)
    stored = timed("upload 4 GiB", lambda: client.call(
        "POST", "/files?name=largest", iter(chunks), content_length=str(MAX_FILE)))

    def download():
        reply = client.open("GET", f"/files/{stored['id']}")
        while part := reply.read(1 << 20):
            received.update(part)

    timed("download it", download)
    assert sent.hexdigest() == received.hexdigest() == stored["sha256"]
    assert client.open("POST", "/files?name=over", content_length=str(MAX_FILE + 1)).status == 413
    client.connection.close()


def promote_largest(port):
    """The largest file is promoted about as fast as an empty one, until it has used up the quota."""
    responder = Client(port, RESPONDER)
    builder, release = (Client(port, responder.call("POST", "/tokens", {"machine": name})["secret"])
                        for name in ["builder", "release"])
    empty = builder.call("POST", "/files?name=empty", b"")["id"]
    chunks = [os.urandom(1 << 20)] * (MAX_FILE >> 20)
    largest = builder.call("POST", "/files?name=largest", iter(chunks), content_length=str(MAX_FILE))

    def seconds_to_promote(file):
        began = time.monotonic()
        release.call("POST", f"/files/{file}/promote?name=app")
        return time.monotonic() - began

    times = [(seconds_to_promote(empty), seconds_to_promote(largest["id"])) for _ in range(QUOTA // MAX_FILE)]
    small, large = (statistics.median(column) for column in zip(*times))
    print(f"{large:7.4f} s  promote 4 GiB, and {small:.4f} s for an empty file", flush=True)
    assert large < 2 * small
    assert release.open("POST", f"/files/{largest['id']}/promote?name=app").status == 409

    newest = builder.call("GET", "/files?name=app&limit=1")["files"][0]["id"]
    assert hashlib.file_digest(builder.open("GET", f"/files/{newest}"), "sha256").hexdigest() == largest["sha256"]


def read_bytes(port, secret, file, offsets):
    client = Client(port, secret)
    for offset in offsets:
        client.call("GET", f"/files/{file}", range=f"bytes={offset}-{offset}")


def decide_at_once(port, leak):
    """Decisions that come together mustn't take much longer than they would in turn."""
    def record_rebuild(number):
        rebuild = {"machine": f"m{number}", "at": "2001-01-01T00:00:00Z"}
        Client(port, RESPONDER).call("POST", f"{leak}/rebuilds", rebuild)

    began = time.monotonic()
    timed(f"{MACHINES} rebuilds in turn", lambda: [record_rebuild(i) for i in range(MACHINES)])
    halfway = time.monotonic()
    with multiprocessing.pool.ThreadPool(MACHINES) as pool:
        timed(f"{MACHINES} rebuilds at once", lambda: pool.map(record_rebuild, range(MACHINES, 2 * MACHINES)))
    assert time.monotonic() - halfway < 2 * (halfway - began)
    assert len(Client(port, RESPONDER).call("GET", leak)["rebuilds"]) == 2 * MACHINES


def download_among_leaks(port):
    """A large download mustn't get slower with each leak that could hold its file."""
    responder = Client(port, RESPONDER)
    machine = Client(port, responder.call("POST", "/tokens", {"machine": "honest"})["secret"])
    file = machine.call("POST", "/files?name=honest", bytes(256 << 20))["id"]

    def seconds_to_download():
        began = time.monotonic()
        reply = machine.open("GET", f"/files/{file}")
        while reply.read(1 << 20):
            pass
        return time.monotonic() - began

    before = min(seconds_to_download() for _ in range(5))
    for number in range(LEAKS):
        token = responder.call("POST", "/tokens", {"machine": f"leaked{number}"})
        responder.call("POST", "/leaks", {"token": token["id"], "since": "2000-01-01T00:00:00Z"})
    after = min(seconds_to_download() for _ in range(5))
    print(f"{after:7.2f} s  download 256 MiB among {LEAKS} more leaks, and {before:.2f} s before", flush=True)
    assert after < 1.5 * before


def long_history(port, downloads):
    responder = Client(port, RESPONDER)
    tokens = [responder.call("POST", "/tokens", {"machine": f"m{i}"}) for i in range(CHAIN)]
    stolen = Client(port, tokens[0]["secret"])
    largest_file(stolen)
    planted = stolen.call("POST", "/files?name=planted", bytes(PLANTED_SIZE))["id"]

    def pass_along():
        latest = planted
        for token in tokens[1:]:
            machine = Client(port, token["secret"])
            machine.call("GET", f"/files/{latest}", range="bytes=0-0")
            latest = machine.call("POST", "/files?name=built", b"x")["id"]
        return latest

    last = timed(f"pass a file through {CHAIN} machines", pass_along)

    # The leaked token makes every one of these, and no two of its ranges touch unless they're equal.
    offsets = [2 * i % PLANTED_SIZE for i in range(downloads)]
    jobs = [(port, stolen.secret, planted, offsets[i::MACHINES]) for i in range(MACHINES)]
    with multiprocessing.Pool(MACHINES) as pool:
        timed(f"{downloads} downloads", lambda: pool.starmap(read_bytes, jobs))

    responder = Client(port, RESPONDER)
    report = {"token": tokens[0]["id"], "since": "2000-01-01T00:00:00Z"}
    summary = timed("report the leak", lambda: responder.call("POST", "/leaks", report))
    assert summary["exposed_bytes"] == MAX_FILE + len(set(offsets))
    assert summary["quarantined_files"] == CHAIN + 1

    leak = f"/leaks/{summary['id']}"
    for path in ["exposure", "quarantine?limit=1000", "machines"]:
        timed(path, lambda: responder.call("GET", f"{leak}/{path}"))
    chain = timed("the longest chain", lambda: responder.call("GET", f"{leak}/quarantine/{last}"))
    assert len(chain["chain"]) == CHAIN
    timed("list files", lambda: responder.call("GET", "/files?limit=1000"))

    reader = Client(port, tokens[1]["secret"])
    timed("1000 refused downloads", lambda: [reader.open("GET", f"/files/{last}").read() for _ in range(1000)])
    timed("clear a file", lambda: responder.call("PUT", f"{leak}/cleared/{planted}"))
    assert responder.call("GET", leak)["quarantined_files"] == 1
    decide_at_once(port, leak)
    return leak


def main():
    program = os.path.abspath(sys.argv[1])
    downloads = int(sys.argv[2]) if len(sys.argv) > 2 else 1_000_000
    with socket.create_server(("127.0.0.1", 0)) as probe:
        port = probe.getsockname()[1]

    # These have stores of their own. Each of the first one's reports would trace the long history,
    # whose leak would hold the second one's promotions.
    for check in [download_among_leaks, promote_largest]:
        with tempfile.TemporaryDirectory() as folder:
            server = start(program, folder, port)
            try:
                check(port)
            finally:
                server.kill()
                server.wait()

    with tempfile.TemporaryDirectory() as folder:
        server = start(program, folder, port)
        try:
            leak = long_history(port, downloads)
            with open(f"/proc/{server.pid}/status") as status:
                print(next(line for line in status if line.startswith("VmHWM")).strip())
            server.kill()
            server.wait()
            server = timed("restart", lambda: start(program, folder, port))
            assert Client(port, RESPONDER).call("GET", leak)["quarantined_files"] == 1
        finally:
            server.kill()
            server.wait()


if __name__ == "__main__":
    main()
