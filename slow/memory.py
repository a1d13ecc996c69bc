#!/usr/bin/env python3
"""Reports and decisions have to take effect when leaks have reproductions, however little memory is left.

Usage: slow/memory.py PROGRAM. It takes about ten minutes.
"""
import itertools
import os
import sys

sys.dont_write_bytecode = True
sys.path.append(os.path.join(os.path.dirname(__file__), "../test"))
from harness import Server, request, timed


def download(server, token, file, count):
    assert server.flood(itertools.repeat(request(token, "GET", f"/files/{file}"), count)) == count


def thief_fills_the_memory(thief_made_the_copy):
    with Server("128M") as server:
        old, b, clean, laptop = (server.new_token(machine) for machine in ["old", "b", "clean", "laptop"])
        x, source = server.upload(old, "x"), server.upload(b, "source")
        download(server, b, source, 300_000)
        server.report(old)
        copy = server.upload(clean, "x")
        assert server.reproduce(old, clean) == [(x, copy)]

        thief = clean if thief_made_the_copy else laptop
        lib = server.upload(thief, "lib")
        server.flood(itertools.repeat(request(thief, "GET", f"/files/{source}")))
        timed("report the thief", lambda: server.try_report(thief))
        for _ in range(2):
            assert server.fetch(thief, source) == 401 and server.fetch(b, lib) == 423
            assert server.is_held("x") == [thief_made_the_copy] * 2
            if thief_made_the_copy:
                assert server.fetch(b, x) == server.fetch(b, copy) == 423
            server.restart()


def many_leaks():
    with Server("512M") as server:
        b, clean, laptop = (server.new_token(machine) for machine in ["b", "clean", "laptop"])
        source = server.upload(b, "source")
        assert server.flood(request(b, "POST", f"/files?name=f{i}", b"x") for i in range(99_999)) == 99_999
        leaked = [server.new_token("ci") for _ in range(100)]
        files = [server.upload(token, f"job{i}") for i, token in enumerate(leaked)]
        for token in leaked:
            server.report(token)
        copies = [server.upload(clean, f"job{i}") for i in range(100)]

        def record_reproductions():
            for token, pair in zip(leaked, zip(files, copies)):
                assert server.reproduce(token, clean) == [pair]

        timed("record a reproduction under each of 100 leaks", record_reproductions)
        download(server, b, source, 2_000_000)
        server.restart()

        lib = server.upload(laptop, "lib")
        server.report(laptop)
        assert server.fetch(laptop, source) == 401 and server.fetch(b, lib) == 423
        server.expect(204, "DELETE", f"/leaks/{leaked[0].id}/reproductions/{files[0]}")
        assert [server.fetch(b, file) for file in files] == [423] + [200] * 99


thief_fills_the_memory(thief_made_the_copy=False)
thief_fills_the_memory(thief_made_the_copy=True)
many_leaks()
