#!/usr/bin/env python3
"""An upload that has to wait its turn mustn't be dated so late that a rebuild frees it."""
import datetime
import multiprocessing.pool
import resource
import sys
import time

sys.dont_write_bytecode = True
from harness import Server, now, request

SECOND = datetime.timedelta(seconds=1)


def hold_open(server, count, message):
    connections = [server.connect() for _ in range(count)]
    for connection in connections:
        connection.sendall(message)
    time.sleep(0.5)  # The server has to read them before whatever is sent next.
    return connections


def status_on(connection):
    connection.settimeout(60)
    return int(connection.recv(4096)[9:12])


def stored_app(server, sent, status):
    """Returns app's id, or none if it was refused. Either way it mustn't be dated wrongly."""
    files = server.expect(200, "GET", "/files?name=app")["files"]
    if status == 503:
        assert files == []
        return None

    assert status == 201, status
    (app,) = (file["id"] for file in files)
    (event,) = (event for event in server.expect(200, "GET", "/events?limit=1000")["events"] if event["number"] == app)
    late = datetime.datetime.fromisoformat(event["started"]) - sent
    assert abs(late) <= SECOND, f"it's dated {late.total_seconds()} s after it was sent"
    return app


def rebuild_after_a_wait():
    with Server("512M") as server:
        laptop, ci, b = (server.new_token(machine) for machine in ["laptop", "ci", "b"])
        assert server.fetch(ci, server.upload(laptop, "lib")) == 200
        others = hold_open(server, 1700, request(ci, "POST", "/files?name=other", b"x", length=100))
        sent = now()
        connection = server.connect()
        connection.sendall(request(ci, "POST", "/files?name=app", b"x"))
        app = stored_app(server, sent, status_on(connection))
        time.sleep(2)
        assert server.report(laptop) == 201
        server.rebuild(laptop, "ci", sent + 2 * SECOND)
        assert app is None or server.fetch(b, app) == 423
        for other in others:
            other.close()


def ordinary_burst():
    with Server("512M") as server, multiprocessing.pool.ThreadPool(200) as pool:
        ci, body = server.new_token("ci"), bytes(1 << 20)
        pool.map(lambda i: server.expect(201, "POST", f"/files?name=f{i}", body, ci.secret), range(200))


_, most_files = resource.getrlimit(resource.RLIMIT_NOFILE)
resource.setrlimit(resource.RLIMIT_NOFILE, (most_files, most_files))
ordinary_burst()
rebuild_after_a_wait()
