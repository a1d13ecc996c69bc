"""Helpers for the scripts in test/ and slow/, which put the built server under load."""
import collections
import contextlib
import datetime
import http.client
import json
import multiprocessing
import os
import selectors
import socket
import subprocess
import sys
import tempfile
import time

RESPONDER = "a-responders-long-secret"
# A server with 64 MiB turns more than this away with 503 as its memory fills.
CONNECTIONS = 32
PROCESSES = 4

Reply = collections.namedtuple("Reply", "status body")
Token = collections.namedtuple("Token", "id secret")
Timing = collections.namedtuple("Timing", "result seconds")


def now():
    """Returns a time that's after all that has happened so far, and before whatever happens next."""
    time.sleep(0.002)
    moment = datetime.datetime.now(datetime.timezone.utc)
    time.sleep(0.002)
    return moment


def timed(label, work):
    """Runs `work`, and prints how long it took unless the label is None."""
    began = time.monotonic()
    timing = Timing(work(), time.monotonic() - began)
    if label is not None:
        print(f"{timing.seconds:7.2f} s  {label}", flush=True)
    return timing


def request(token, method, path, body=b"", length=None, headers=""):
    """Returns a request's bytes. `length` is how long it says that its body is."""
    head = f"{method} {path} HTTP/1.1\r\nhost: localhost\r\nauthorization: Bearer {token.secret}\r\n{headers}"
    return f"{head}content-length: {length or len(body)}\r\n\r\n".encode() + body


class Client:
    """One caller's connection, which stays open between requests."""

    def __init__(self, port, secret):
        self.connection = http.client.HTTPConnection("127.0.0.1", port, timeout=600)
        self.secret = secret

    def close(self):
        self.connection.close()

    def open(self, method, path, body=None, **headers):
        """Returns the response, whose body is still to be read."""
        headers = {name.replace("_", "-"): value for name, value in headers.items()}
        if isinstance(body, dict):
            body, headers["content-type"] = json.dumps(body), "application/json"
        self.connection.request(method, path, body, {"authorization": f"Bearer {self.secret}", **headers})
        return self.connection.getresponse()

    def call(self, method, path, body=None, **headers):
        reply = self.open(method, path, body, **headers)
        content = reply.read()
        is_json = "json" in reply.getheader("content-type", "")
        return Reply(reply.status, json.loads(content) if is_json else content)

    def expect(self, status, method, path, body=None, **headers):
        reply = self.call(method, path, body, **headers)
        assert reply.status == status, (method, path, reply)
        return reply.body


class Server:
    """A server on an empty store. Its program is the script's first argument, or else $PROGRAM."""

    def __init__(self, memory=None):
        self.program = os.path.abspath(sys.argv[1] if len(sys.argv) > 1 else os.environ["PROGRAM"])
        self.limit = {"STET_MEMORY": memory} if memory else {}

    def __enter__(self):
        self.folder = tempfile.TemporaryDirectory()
        self.start()
        return self

    def __exit__(self, *_):
        self.kill()
        self.folder.cleanup()

    def start(self):
        settings = {"RESPONDERS": f"rita:{RESPONDER}", "PORT": "0", "DATA": self.folder.name, **self.limit}
        self.process = subprocess.Popen(
            [self.program], env=settings, stdout=subprocess.PIPE, stderr=subprocess.DEVNULL)
        self.port = int(self.process.stdout.readline().split()[-1])

    def kill(self):
        self.process.kill()
        self.process.wait()

    def restart(self):
        self.kill()
        self.start()

    def client(self, secret=RESPONDER):
        return Client(self.port, secret)

    def call(self, method, path, body=None, secret=RESPONDER):
        """Makes a request on a connection of its own."""
        with contextlib.closing(self.client(secret)) as client:
            return client.call(method, path, body)

    def expect(self, status, method, path, body=None, secret=RESPONDER):
        with contextlib.closing(self.client(secret)) as client:
            return client.expect(status, method, path, body)

    def new_token(self, machine):
        issued = self.expect(201, "POST", "/tokens", {"machine": machine})
        return Token(issued["id"], issued["secret"])

    def upload(self, token, name, body=b"x"):
        return self.expect(201, "POST", f"/files?name={name}", body, token.secret)["id"]

    def fetch(self, token, file):
        return self.call("GET", f"/files/{file}", secret=token.secret).status

    def is_held(self, file_name):
        """This asks without a download, which a full server couldn't record."""
        return [file["quarantined"] for file in self.expect(200, "GET", f"/files?name={file_name}")["files"]][::-1]

    def try_report(self, token):
        """A full server may answer with an error, even though the report took effect."""
        return self.call("POST", "/leaks", {"token": token.id, "since": "2020-01-01T00:00:00Z"})

    def report(self, token):
        """Returns the leak's summary."""
        reply = self.try_report(token)
        assert reply.status == 201, reply
        return reply.body

    def reproduce(self, leaked, builder):
        pairs = self.expect(200, "POST", f"/leaks/{leaked.id}/reproductions", {"token": builder.id})
        return [(pair["file"], pair["copy"]) for pair in pairs["reproduced"]]

    def rebuild(self, leaked, machine, at):
        self.expect(204, "POST", f"/leaks/{leaked.id}/rebuilds", {"machine": machine, "at": at.isoformat()})

    def held_count(self, leaked):
        return self.expect(200, "GET", f"/leaks/{leaked.id}")["quarantined_files"]

    def connect(self):
        return socket.create_connection(("127.0.0.1", self.port))

    def flood(self, requests):
        """Sends requests on many connections, until one gets 507. Returns how many succeeded."""
        succeeded = 0
        for reply in exchange(self.port, requests):
            assert reply.status < 300 or reply.status == 507, reply
            succeeded += reply.status < 300
        return succeeded

    def read_bytes(self, token, file, offsets):
        """Downloads the byte at each offset, which has to be an x. One process would be too slow."""
        jobs = [(self.port, token, file, offsets[i::PROCESSES]) for i in range(PROCESSES)]
        with multiprocessing.get_context("fork").Pool(PROCESSES) as pool:
            pool.starmap(read_share, jobs)


def read_share(port, token, file, offsets):
    requests = (request(token, "GET", f"/files/{file}", headers=f"range: bytes={at}-{at}\r\n") for at in offsets)
    for reply in exchange(port, requests):
        assert reply == (206, b"x"), reply


def exchange(port, requests):
    """Sends requests on many connections and yields their replies. It sends no more after a 507."""
    requests, is_full = iter(requests), False
    with selectors.DefaultSelector() as selector:
        def send_next(connection):
            following = None if is_full else next(requests, None)
            if following:
                connection.sendall(following)
            else:
                selector.unregister(connection)
                connection.close()

        for _ in range(CONNECTIONS):
            connection = socket.create_connection(("127.0.0.1", port))
            selector.register(connection, selectors.EVENT_READ, bytearray())
            send_next(connection)
        while selector.get_map():
            for key, _ in selector.select():
                part = key.fileobj.recv(65536)
                assert part, "the server hung up"
                key.data.extend(part)
                if reply := whole_reply(key.data):
                    yield reply
                    is_full = is_full or reply.status == 507
                    key.data.clear()
                    send_next(key.fileobj)


def whole_reply(received):
    """Returns None if some of the reply is still to come."""
    head, blank, body = received.partition(b"\r\n\r\n")
    if blank and len(body) == int(head.partition(b"content-length: ")[2].split()[0]):
        return Reply(int(head[9:12]), body)
