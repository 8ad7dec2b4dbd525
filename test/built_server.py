"""How the scripts in test/ and slow/ start the built server, and call it."""
import contextlib
import http.client
import json
import os
import socket
import subprocess
import sys
import time
import uuid

PASSWORD = "a-long-password"

with socket.socket() as probe:
    probe.bind(("127.0.0.1", 0))
    PORT = probe.getsockname()[1]


def wait_for(find):
    for _ in range(600):
        with contextlib.suppress(OSError):
            if found := find():
                return found
        time.sleep(0.1)
    sys.exit("gave up waiting for the server")


@contextlib.contextmanager
def serving(program, folder):
    settings = dict(
        PORT=str(PORT), DATA=f"{folder}/data", SMTP="log",
        ADMIN_EMAIL="admin@example.com", ADMIN_PASSWORD=PASSWORD,
    )
    with open(f"{folder}/log", "a") as log:
        server = subprocess.Popen([program], env=os.environ | settings, stdout=log, stderr=log)
    try:
        wait_for(lambda: socket.create_connection(("127.0.0.1", PORT)).close() is None)
        yield
    finally:
        server.terminate()
        server.wait()


class Client:
    """Each has a loopback address of its own, as people have their own phones."""

    def __init__(self, number):
        self.address, self.cookie = f"127.0.{1 + number // 200}.{1 + number % 200}", ""

    def call(self, name, key=None, /, **arguments):
        link = http.client.HTTPConnection("127.0.0.1", PORT, 60, (self.address, 0))
        link.request("POST", f"/_calls/{name}", json.dumps(arguments), {
            "Content-Type": "application/json", "Cookie": self.cookie,
            "Idempotency-Key": key or str(uuid.uuid4()),
        })
        reply = link.getresponse()
        body = reply.read()
        link.close()
        assert reply.status == 200, (name, reply.status, body)
        self.cookie = (reply.getheader("Set-Cookie") or self.cookie).split(";")[0]
        return json.loads(body)
