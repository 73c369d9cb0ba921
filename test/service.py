"""Starts the built server, and calls it. The scripts beside this file share it."""
import http.client
import json
import os
import subprocess
import threading


class Service:
    def __enter__(self):
        self.start()
        self.boss = self.log_in("boss")
        return self

    def __exit__(self, *_):
        self.kill()

    def start(self):
        settings = {**os.environ, "ADMIN_NAME": "boss", "ADMIN_PASSWORD": "boss password"}
        with open("server.log", "a") as log:
            self.process = subprocess.Popen(
                [os.environ["PROGRAM"]], env=settings, stdout=subprocess.PIPE, stderr=log
            )
        assert self.process.stdout.readline(), "the server didn't start"
        self.connections = {}  # one for each thread

    def kill(self):
        self.process.kill()
        self.process.wait()

    def call(self, token, method, path, body=None, expect=(200, 201)):
        thread = threading.get_ident()
        if thread not in self.connections:
            self.connections[thread] = http.client.HTTPConnection("127.0.0.1", os.environ["PORT"])
        headers = {"Content-Type": "application/json"}
        if token:
            headers["Authorization"] = f"Bearer {token}"
        connection = self.connections[thread]
        connection.request(method, path, None if body is None else json.dumps(body).encode(), headers)
        reply = connection.getresponse()
        text = reply.read()
        assert reply.status in expect, (method, path, reply.status, text)
        return json.loads(text)

    def items(self, token, path):
        items, cursor = [], ""
        while cursor is not None:
            page = self.call(token, "GET", f"{path}?limit=500&from={cursor}")
            items += page["items"]
            cursor = page["next"]
        return items

    def add(self, kind, **fields):
        return self.call(self.boss, "POST", f"/{kind}", fields)["id"]

    def log_in(self, name):
        login = {"name": name, "password": f"{name} password"}
        return self.call(None, "POST", "/login", login)["token"]

    def hire(self, name):
        self.add("people", name=name, password=f"{name} password", role="collector")
        return self.log_in(name)
