"""Starts and calls the built server, for the scripts beside this file.

PROGRAM is the server, and URL is the address that it will listen on.
"""
import json
import os
import subprocess
import urllib.error
import urllib.request

browser = urllib.request.build_opener(
    urllib.request.ProxyHandler({}), urllib.request.HTTPCookieProcessor()
)


def start():
    server = subprocess.Popen([os.environ["PROGRAM"]], stdout=subprocess.PIPE)
    assert server.stdout.readline(), "the server didn't start"
    return server


def call(method, path, status, body=None):
    """Sends a dict as JSON or a string as a form, and returns the reply's text."""
    headers = {}
    if isinstance(body, dict):
        body, headers = json.dumps(body, indent=2), {"content-type": "application/json"}
    data = None if body is None else body.encode()
    request = urllib.request.Request(os.environ["URL"] + path, data, headers, method=method)
    try:
        reply = browser.open(request, timeout=30)
    except urllib.error.HTTPError as refusal:
        reply = refusal
    text = reply.read().decode("utf-8-sig")
    assert reply.status == status, f"{method} {path} got {reply.status}: {text[:200]}"
    return text
