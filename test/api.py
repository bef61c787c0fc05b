"""Starts the built server and calls it, for the scripts beside this file."""
import json
import os
import subprocess
import urllib.error
import urllib.request
from decimal import Decimal

ADMIN = {"name": "admin", "password": "a long password"}


class Server:
    def __enter__(self):
        self.token = None
        self.start()
        self.token = self.call("POST", "/login", ADMIN)["token"]
        return self

    def __exit__(self, *_):
        self.process.terminate()
        assert self.process.wait(30) == 0, "the server didn't stop cleanly"

    def start(self):
        env = dict(os.environ, ADMIN_NAME=ADMIN["name"], ADMIN_PASSWORD=ADMIN["password"])
        self.process = subprocess.Popen([os.environ["PROGRAM"]], env=env, stdout=subprocess.PIPE)
        assert self.process.stdout.readline(), "the server didn't start"

    def crash_and_restart(self):
        self.process.kill()
        self.process.wait()
        self.start()

    def call(self, method, path, body=None):
        headers = {"content-type": "application/json"}
        if self.token:
            headers["authorization"] = f"Bearer {self.token}"
        data = None if body is None else json.dumps(body, separators=(",", ":")).encode()
        request = urllib.request.Request(os.environ["URL"] + path, data, headers, method=method)
        try:
            with urllib.request.urlopen(request, timeout=60) as reply:
                return json.loads(reply.read() or "null", parse_float=Decimal)
        except urllib.error.HTTPError as refusal:
            raise AssertionError(f"{method} {path}: {refusal.code} {refusal.read()}") from None

    def all_items(self, path):
        items, cursor = [], ""
        while cursor is not None:
            page = self.call("GET", f"{path}?limit=200&from={cursor}")
            items, cursor = items + page["items"], page["next"]
        return items


def plan(place):
    """Work that began long ago and never ends, so it's open and every warning of it is late."""
    times = {"starts_at": "2000-01-01T00:00:00Z", "ends_at": "9000-01-01T00:00:00Z"}
    return {"title": "Trench", "place": place, **times}
