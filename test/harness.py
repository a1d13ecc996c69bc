"""Helpers for the scripts that put the built server under load."""
import collections
import datetime
import http.client
import json
import os
import selectors
import socket
import subprocess
import sys
import tempfile
import time

RESPONDER = "a-responders-long-secret"
# A server with 64 MiB turns more than this away with 503 as its memory fills.
CONNECTIONS = 32

Reply = collections.namedtuple("Reply", "status body")
Token = collections.namedtuple("Token", "id secret")


def now():
    """Returns a time that's after all that has happened so far, and before whatever happens next."""
    time.sleep(0.002)
    moment = datetime.datetime.now(datetime.timezone.utc)
    time.sleep(0.002)
    return moment


def seconds(label, work):
    began = time.monotonic()
    work()
    took = time.monotonic() - began
    print(f"{took:7.2f} s  {label}", flush=True)
    return took


def request(token, method, path, body=b"", length=None):
    """Returns a request's bytes. `length` is how long it says that its body is."""
    head = f"{method} {path} HTTP/1.1\r\nhost: localhost\r\nauthorization: Bearer {token.secret}\r\n"
    return f"{head}content-length: {length or len(body)}\r\n\r\n".encode() + body


def is_whole(reply):
    head, blank, body = reply.partition(b"\r\n\r\n")
    return blank and len(body) == int(head.partition(b"content-length: ")[2].split()[0])


class Server:
    """A server on an empty store. Its program is the script's argument, or else $PROGRAM."""

    def __init__(self, memory=None):
        self.program = os.path.abspath(sys.argv[1] if len(sys.argv) > 1 else os.environ["PROGRAM"])
        self.limit = {"STET_MEMORY": memory} if memory else {}

    def __enter__(self):
        self.folder = tempfile.TemporaryDirectory()
        self.start()
        return self

    def __exit__(self, *_):
        self.kill()
        self.folder.cleanup()

    def start(self):
        settings = {"RESPONDERS": f"rita:{RESPONDER}", "PORT": "0", "DATA": self.folder.name, **self.limit}
        self.process = subprocess.Popen(
            [self.program], env=settings, stdout=subprocess.PIPE, stderr=subprocess.DEVNULL)
        self.port = int(self.process.stdout.readline().split()[-1])

    def kill(self):
        self.process.kill()
        self.process.wait()

    def restart(self):
        self.kill()
        self.start()

    def call(self, method, path, body=None, secret=RESPONDER):
        headers = {"authorization": f"Bearer {secret}"}
        if isinstance(body, dict):
            body, headers["content-type"] = json.dumps(body), "application/json"
        connection = http.client.HTTPConnection("127.0.0.1", self.port, timeout=600)
        connection.request(method, path, body, headers)
        reply = connection.getresponse()
        content = reply.read()
        connection.close()
        is_json = "json" in reply.getheader("content-type", "")
        return Reply(reply.status, json.loads(content) if is_json else content)

    def expect(self, status, method, path, body=None, secret=RESPONDER):
        reply = self.call(method, path, body, secret)
        assert reply.status == status, (method, path, reply)
        return reply.body

    def new_token(self, machine):
        issued = self.expect(201, "POST", "/tokens", {"machine": machine})
        return Token(issued["id"], issued["secret"])

    def upload(self, token, name):
        return self.expect(201, "POST", f"/files?name={name}", b"x", token.secret)["id"]

    def fetch(self, token, file):
        return self.call("GET", f"/files/{file}", secret=token.secret).status

    def is_held(self, file_name):
        """This asks without a download, which a full server couldn't record."""
        return [file["quarantined"] for file in self.expect(200, "GET", f"/files?name={file_name}")["files"]][::-1]

    def report(self, token):
        return self.call("POST", "/leaks", {"token": token.id, "since": "2020-01-01T00:00:00Z"}).status

    def reproduce(self, leaked, builder):
        pairs = self.expect(200, "POST", f"/leaks/{leaked.id}/reproductions", {"token": builder.id})
        return [(pair["file"], pair["copy"]) for pair in pairs["reproduced"]]

    def rebuild(self, leaked, machine, at):
        self.expect(204, "POST", f"/leaks/{leaked.id}/rebuilds", {"machine": machine, "at": at.isoformat()})

    def held_count(self, leaked):
        return self.expect(200, "GET", f"/leaks/{leaked.id}")["quarantined_files"]

    def connect(self):
        return socket.create_connection(("127.0.0.1", self.port))

    def flood(self, requests):
        """Sends requests on many connections, until one gets 507. Returns how many succeeded."""
        requests, succeeded, is_full = iter(requests), 0, False
        with selectors.DefaultSelector() as selector:
            def send_next(connection):
                following = None if is_full else next(requests, None)
                if following:
                    connection.sendall(following)
                else:
                    selector.unregister(connection)
                    connection.close()

            for _ in range(CONNECTIONS):
                send_next(selector.register(self.connect(), selectors.EVENT_READ, bytearray()).fileobj)
            while selector.get_map():
                for key, _ in selector.select():
                    part = key.fileobj.recv(65536)
                    assert part, "the server hung up"
                    key.data.extend(part)
                    if not is_whole(key.data):
                        continue
                    status = int(key.data[9:12])
                    assert status < 300 or status == 507, key.data
                    succeeded += status < 300
                    is_full = is_full or status == 507
                    key.data.clear()
                    send_next(key.fileobj)
        return succeeded
