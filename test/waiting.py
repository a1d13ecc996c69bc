#!/usr/bin/env python3
"""Whatever holds up an upload or a promotion, it's dated within a second of when it was sent, or refused."""
import datetime
import itertools
import multiprocessing.pool
import resource
import signal
import sys
import time

sys.dont_write_bytecode = True
from harness import Server, now, request

SECOND = datetime.timedelta(seconds=1)


def hold_open(server, count, message):
    connections = [server.connect() for _ in range(count)]
    for connection in connections:
        connection.sendall(message)
    time.sleep(0.5)  # The server has to read them before whatever is sent next.
    return connections


def status_on(connection):
    connection.settimeout(60)
    return int(connection.recv(4096)[9:12])


def stored_app(server, sent, status):
    """Returns app's id, or none if it was refused. Either way it mustn't be dated wrongly."""
    files = server.expect(200, "GET", "/files?name=app")["files"]
    if status == 503:
        assert files == []
        return None

    assert status == 201, status
    (app,) = (file["id"] for file in files)
    (event,) = (event for event in server.expect(200, "GET", "/events?limit=1000")["events"] if event["number"] == app)
    late = datetime.datetime.fromisoformat(event["started"]) - sent
    assert abs(late) <= SECOND, f"it's dated {late.total_seconds()} s after it was sent"
    return app


def rebuild_after_a_wait():
    with Server("512M") as server:
        laptop, ci, b = (server.new_token(machine) for machine in ["laptop", "ci", "b"])
        assert server.fetch(ci, server.upload(laptop, "lib")) == 200
        others = hold_open(server, 1700, request(ci, "POST", "/files?name=other", b"x", length=100))
        sent = now()
        connection = server.connect()
        connection.sendall(request(ci, "POST", "/files?name=app", b"x"))
        app = stored_app(server, sent, status_on(connection))
        time.sleep(2)
        server.report(laptop)
        server.rebuild(laptop, "ci", sent + 2 * SECOND)
        assert app is None or server.fetch(b, app) == 423
        for other in others:
            other.close()


def behind_uploads(server, ci, large, send):
    others = hold_open(server, 420, request(ci, "POST", "/files?name=other", b"x", length=100))
    return send(), others


def behind_downloads(server, ci, large, send):
    others = hold_open(server, 420, request(ci, "GET", f"/files/{large}"))
    return send(), others


def with_a_late_body(server, ci, large, send):
    connection = send(length=2)
    time.sleep(3)
    connection.sendall(b"x")
    return connection, []


def in_a_stalled_server(server, ci, large, send):
    server.process.send_signal(signal.SIGSTOP)
    connection = send()
    time.sleep(3)
    server.process.send_signal(signal.SIGCONT)
    return connection, []


def after_a_quiet_time(server, ci, large, send):
    time.sleep(3)
    return send(), []


def check_date(delay, is_promotion, reuses_connection):
    with Server("128M") as server:
        ci = server.new_token("ci")
        large = server.upload(ci, "large", bytes(20 << 20))
        path = f"/files/{large}/promote?name=app" if is_promotion else "/files?name=app"
        earlier, sent = server.connect(), None
        earlier.sendall(request(ci, "GET", "/healthz"))
        assert status_on(earlier) == 200

        def send(length=1):
            nonlocal sent
            connection, sent = earlier if reuses_connection else server.connect(), now()
            connection.sendall(request(ci, "POST", path, b"x", length))
            return connection

        connection, others = delay(server, ci, large, send)
        status = status_on(connection)
        for other in others:
            other.close()
        try:
            app = stored_app(server, sent, status)
            assert app is not None or delay is in_a_stalled_server, "it was refused"
        except AssertionError as failure:
            return f"{path} {delay.__name__.replace('_', ' ')}: {failure}"


def every_delay():
    delays = [behind_uploads, behind_downloads, with_a_late_body, in_a_stalled_server, after_a_quiet_time]
    with multiprocessing.pool.ThreadPool(4) as pool:
        failures = pool.starmap(check_date, itertools.product(delays, [False, True], [False, True]), chunksize=1)
    assert not any(failures), "\n".join(filter(None, failures))


def ordinary_burst():
    with Server("512M") as server, multiprocessing.pool.ThreadPool(200) as pool:
        ci, body = server.new_token("ci"), bytes(1 << 20)
        pool.map(lambda i: server.upload(ci, f"f{i}", body), range(200))


_, most_files = resource.getrlimit(resource.RLIMIT_NOFILE)
resource.setrlimit(resource.RLIMIT_NOFILE, (most_files, most_files))
ordinary_burst()
every_delay()
rebuild_after_a_wait()
