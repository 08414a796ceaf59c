#!/usr/bin/env python3
"""Tries the built server on real sockets and files. It needs PROGRAM, and a free PORT."""
import http.client
import json
import os
import subprocess


class Server:
    def __enter__(self):
        self.start()
        login = {"name": "root", "password": "a long password"}
        self.token = ""
        self.token = self.json("POST", "/login", login)["token"]
        return self

    def __exit__(self, *_):
        self.kill()

    def start(self):
        admin = {"ADMIN_NAME": "root", "ADMIN_PASSWORD": "a long password"}
        self.process = subprocess.Popen(
            [os.environ["PROGRAM"]], env=os.environ | admin, stdout=subprocess.PIPE
        )
        assert self.process.stdout.readline(), "the server didn't start"

    def kill(self):
        self.process.kill()
        self.process.wait()

    def send(self, method, path, body=None, headers={}):
        connection = http.client.HTTPConnection("127.0.0.1", int(os.environ["PORT"]), timeout=120)
        if self.token:
            headers = headers | {"Authorization": f"Bearer {self.token}"}
        connection.request(method, path, body, headers)
        return connection.getresponse()

    def json(self, method, path, body=None, status=200):
        body = None if body is None else json.dumps(body)
        reply = self.send(method, path, body, {"Content-Type": "application/json"})
        text = reply.read()
        assert reply.status == status, (method, path, reply.status, text[:300])
        return json.loads(text)


with Server() as server:
    server.json("PUT", "/instruments/ccd/kinds/bias", {"needs": []}, 201)

    # The kind is really on the disk.
    server.kill()
    server.start()
    server.json("PUT", "/instruments/ccd/kinds/science", {"needs": ["bias"]}, 201)

    server.process.terminate()
    assert server.process.wait(10) == 0, "the server didn't stop cleanly"
