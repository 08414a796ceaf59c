"""Starts the built server and talks to it, for the scripts in test/ and slow/.

It needs PROGRAM, and a free PORT.
"""
import copy
import http.client
import json
import os
import subprocess
import time
from concurrent.futures import ThreadPoolExecutor
from datetime import datetime, timedelta
from urllib.parse import urlencode

FIRST_MINUTE = datetime(2026, 1, 1)
PASSWORD = "a long password"


def moment(minute):
    return (FIRST_MINUTE + timedelta(minutes=minute)).isoformat() + "Z"


class StoreIsFull(Exception):
    pass


def answer_in(reply, status):
    text = reply.read()
    if reply.status == 507:
        raise StoreIsFull(text)
    assert reply.status == status, (reply.status, text[:300])
    return json.loads(text) if text else None


def connect():
    return http.client.HTTPConnection("127.0.0.1", int(os.environ["PORT"]), timeout=120)


def upload_path(**fields):
    """The fields are a frame's `kind`, `name` and `start`, and any that aren't the usual ones."""
    usual = dict(instrument="ccd", exposure_seconds=0, filter="R", temperature=-100)
    return "/frames?" + urlencode(usual | fields)


class Server:
    """Runs the server for the length of a `with`, and calls it as its first admin."""

    def __init__(self, **settings):
        self.settings = {"ADMIN_NAME": "root", "ADMIN_PASSWORD": PASSWORD} | settings
        self.connection = None

    def __enter__(self):
        self.log = open("server.log", "w")
        self.start()
        login = {"name": "root", "password": PASSWORD}
        self.token = ""
        self.token = self.json("POST", "/login", login)["token"]
        return self

    def __exit__(self, *_):
        self.kill()

    def start(self):
        env = os.environ | self.settings
        self.process = subprocess.Popen(
            os.environ["PROGRAM"], env=env, stdout=subprocess.PIPE, stderr=self.log
        )
        assert self.process.stdout.readline(), "the server didn't start"

    def kill(self):
        self.process.kill()
        self.process.wait()

    def stop(self):
        self.process.terminate()
        assert self.process.wait(10) == 0, "the server didn't stop cleanly"

    def restart(self):
        self.kill()
        self.start()

    def on_one_connection(self):
        """A client for one thread, which can make more requests than there are ports."""
        client = copy.copy(self)
        client.connection = connect()
        return client

    def send(self, method, path, body=None, headers={}):
        connection = self.connection or connect()
        if self.token:
            headers = headers | {"Authorization": f"Bearer {self.token}"}
        connection.request(method, path, body, headers)
        return connection.getresponse()

    def send_json(self, method, path, text, headers={}):
        return self.send(method, path, text, {"Content-Type": "application/json"} | headers)

    def json(self, method, path, body=None, status=200):
        text = None if body is None else json.dumps(body)
        return answer_in(self.send_json(method, path, text), status)

    def as_new_member(self, name, role=None):
        member = copy.copy(self)
        member.token = ""
        joined = member.json("POST", "/join", {"name": name, "password": PASSWORD})
        member.token = joined["token"]
        if role:
            self.json("PUT", f"/members/{joined['id']}/role", {"role": role}, 204)
        return member

    def define(self, kind, status=201, **definition):
        self.json("PUT", f"/instruments/ccd/kinds/{kind}", definition, status)

    def upload(self, kind, minute, seconds=0, pixels=None):
        start = moment(minute)
        path = upload_path(kind=kind, name=f"{kind}.fits", start=start, exposure_seconds=seconds)
        return answer_in(self.send("POST", path, pixels or f"{kind} {minute}"), 201)

    def upload_many(self, kind, minutes, seconds=0):
        with ThreadPoolExecutor(16) as pool:
            return list(pool.map(lambda minute: self.upload(kind, minute, seconds)["id"], minutes))

    def manifest(self, title, exposures, status=201, **steering):
        began = time.monotonic()
        made = self.json("POST", "/manifests", {"exposures": exposures} | steering, status)
        print(f"{title}: {len(made.get('files', []))} files in {time.monotonic() - began:.2f} s")
        return made
