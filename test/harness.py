"""Starts and calls the built server, for the scripts beside this file.

PROGRAM is the server, and URL is the address that it will listen on.
"""
import contextlib
import json
import os
import pathlib
import shutil
import subprocess
import urllib.error
import urllib.request

browser = urllib.request.build_opener(
    urllib.request.ProxyHandler({}), urllib.request.HTTPCookieProcessor()
)


class Server:
    """Runs the server for the length of a `with`."""

    def __enter__(self):
        self.start()
        return self

    def __exit__(self, *_):
        self.kill()

    def start(self):
        self.process = subprocess.Popen([os.environ["PROGRAM"]], stdout=subprocess.PIPE)
        assert self.process.stdout.readline(), "the server didn't start"

    def kill(self):
        self.process.kill()
        self.process.wait()

    def kill_and_restart(self):
        self.kill()
        self.start()


def call(method, path, status, body=None):
    """Sends a dict as JSON or a string as a form, and returns the reply's text."""
    headers = {}
    if isinstance(body, dict):
        body, headers = json.dumps(body, indent=2), {"content-type": "application/json"}
    data = None if body is None else body.encode()
    request = urllib.request.Request(os.environ["URL"] + path, data, headers, method=method)
    try:
        reply = browser.open(request, timeout=30)
    except urllib.error.HTTPError as refusal:
        reply = refusal
    text = reply.read().decode("utf-8-sig")
    assert reply.status == status, f"{method} {path} got {reply.status}: {text[:200]}"
    return text


@contextlib.contextmanager
def open_old_data(fixture):
    """Serves a data folder from fixtures/ and signs Ann in. Gives the server and her route's id."""
    shutil.unpack_archive(pathlib.Path(__file__).parent / "fixtures" / f"{fixture}.tar.gz")
    with Server() as server:
        call("POST", "/api/login", 200, {"name": "ann", "password": "a long password"})
        [listed] = json.loads(call("GET", "/api/routes", 200))["routes"]
        yield server, listed["id"]
