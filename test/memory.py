#!/usr/bin/env python3
"""Once a thief has filled the memory, every kind of decision still has to take effect.

A request then gets under a fiftieth of the memory. So each history here makes one thing large that a
decision might keep a record of, and all of them come before the last reproduction's copy.
"""
import itertools
import multiprocessing
import sys

sys.dont_write_bytecode = True
from harness import Server, now, request

MEMORY = "64M"


def many_downloads(server, b, clean, planted):
    """Whether the last copy is free rests on every one of them, and none repeats a recent one."""
    files = [server.expect(201, "POST", f"/files/{planted[0]}/promote?name=p", secret=b.secret)["id"] for _ in range(3000)]
    downloads = itertools.cycle([request(clean, "GET", f"/files/{file}") for file in files])
    assert server.flood(itertools.islice(downloads, 200_000)) == 200_000


def many_files_and_leaks(server, b, clean, planted):
    """Every one of the leaks could have reached every one of the files."""
    leaked = [server.new_token("ci") for _ in range(30)]
    for i, token in enumerate(leaked):
        assert server.fetch(b, server.upload(token, f"job{i}")) == 200
        server.upload(clean, f"job{i}")
    assert server.flood(itertools.repeat(request(b, "POST", f"/files/{planted[0]}/promote?name=p"), 30_000)) == 30_000
    assert server.fetch(clean, server.upload(b, "built")) == 200
    for token in leaked:
        server.report(token)
    for token in leaked:
        assert len(server.reproduce(token, clean)) == 1


def many_pairs(server, b, clean, planted):
    """The decisions below change whether the smaller leak's pairs count."""
    for builder, count in [(server.new_token("builder"), 20_000), (clean, 2000)]:
        stolen, source = server.new_token(f"desktop{count}"), server.upload(b, "tool")
        promotion = request(stolen, "POST", f"/files/{source}/promote?name=tool")
        assert server.flood(itertools.repeat(promotion, count)) == count
        server.upload(builder, "tool")
        server.report(stolen)
        assert len(server.reproduce(stolen, builder)) == count


def many_machines(server, b, clean, planted):
    """The leak's trace has to list them all once its file is held again."""
    for i in range(800):
        assert server.fetch(server.new_token(f"m{i}"), planted[0]) == 200


def check(add_history):
    print(add_history.__name__.replace("_", " "), flush=True)
    with Server(MEMORY) as server:
        old, b, clean, laptop = (server.new_token(machine) for machine in ["old", "b", "clean", "laptop"])
        x, y, z = (server.upload(old, name) for name in "xyz")
        for name in "xy":
            server.upload(clean, name)
        server.report(old)
        assert len(server.reproduce(old, clean)) == 2
        add_history(server, b, clean, [x, y])
        copy = server.upload(clean, "z")
        assert server.reproduce(old, clean) == [(z, copy)]

        lib, filler = server.upload(laptop, "lib"), server.new_token("filler")
        promotion = f"/files/{server.upload(filler, 'filler')}/promote?name={'n' * 1024}"
        server.flood(itertools.repeat(request(filler, "POST", promotion)))

        def top_up():
            """A 507 can come early, while something else is holding memory for a moment."""
            while server.call("POST", promotion, secret=filler.secret).status == 201:
                pass

        # A report's reply has its totals, which may not fit.
        top_up()
        server.try_report(laptop)
        assert server.fetch(laptop, lib) == 401 and server.fetch(b, lib) == 423
        assert server.is_held("z") == [False, False]

        top_up()
        server.try_report(clean)
        assert server.fetch(clean, lib) == 401 and server.is_held("z") == [True, True]

        leak, wiped = f"/leaks/{clean.id}", now().strftime("%FT%T.%fZ")
        for status, method, path, body, is_held in [
            (204, "PATCH", leak, {"since": wiped}, [False, False]),
            (204, "DELETE", f"/leaks/{old.id}/reproductions/{z}", None, [True, False]),
            (200, "POST", f"/leaks/{old.id}/reproductions", {"token": clean.id}, [False, False]),
            (204, "PATCH", leak, {"since": "2020-01-01T00:00:00Z"}, [True, True]),
            (204, "POST", f"{leak}/rebuilds", {"machine": "clean", "at": wiped}, [True, True]),
            (204, "DELETE", f"{leak}/rebuilds?machine=clean&at={wiped}", None, [True, True]),
            (204, "PUT", f"/leaks/{old.id}/cleared/{z}", None, [False, True]),
            (204, "DELETE", f"/leaks/{old.id}/cleared/{z}", None, [True, True]),
        ]:
            top_up()
            server.expect(status, method, path, body)
            assert server.is_held("z") == is_held, (method, path)


with multiprocessing.Pool(2) as pool:
    pool.map(check, [many_downloads, many_files_and_leaks, many_pairs, many_machines], chunksize=1)
