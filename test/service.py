# Starts the built server for a script, and calls it. The test runner sets PROGRAM, PORT and
# DATABASE_URL.
import contextlib
import csv
import http.client
import io
import json
import os
import socket
import subprocess
import time

PORT = int(os.environ["PORT"])
ADMIN = {"name": "admin", "password": "metes and bounds"}


def send(token, method, path, body=None):
    """Returns the response and its text."""
    headers = {"Content-Type": "application/json"}
    if token:
        headers["Authorization"] = f"Bearer {token}"
    with contextlib.closing(http.client.HTTPConnection("127.0.0.1", PORT, timeout=90)) as connection:
        connection.request(method, path, None if body is None else json.dumps(body), headers)
        response = connection.getresponse()
        return response, response.read().decode("utf-8-sig")


def call(token, method, path, body=None, status=200):
    """Returns the reply's JSON, or a sheet's rows without its header."""
    response, text = send(token, method, path, body)
    assert response.status == status, (method, path, response.status, text[:300])
    if response.getheader("content-type", "").startswith("text/csv"):
        return list(csv.reader(io.StringIO(text)))[1:]
    return json.loads(text) if text else None


@contextlib.contextmanager
def running(admin=ADMIN):
    """Yields the token of the admin's session."""
    settings = {"ADMIN_NAME": admin["name"], "ADMIN_PASSWORD": admin["password"]}
    server = subprocess.Popen([os.environ["PROGRAM"]], env={**os.environ, **settings})
    try:
        while True:
            assert server.poll() is None, "the server didn't start"
            with contextlib.suppress(ConnectionRefusedError):
                socket.create_connection(("127.0.0.1", PORT)).close()
                break
            time.sleep(0.05)
        yield call(None, "POST", "/login", admin)["token"]
    finally:
        server.kill()
        server.wait()
