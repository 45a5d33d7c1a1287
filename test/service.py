"""Runs the built program for the scripts in this folder, and calls it."""
import contextlib
import json
import os
import subprocess
import time
import urllib.error
import urllib.request

ADMIN = "the-admin-token-for-scripts"


def call(method, path, body=None, token=ADMIN, timeout=60):
    """Returns the reply's JSON, and raises an error unless its status is 2xx."""
    request = urllib.request.Request(
        os.environ["URL"] + path,
        method=method,
        data=None if body is None else json.dumps(body, ensure_ascii=False).encode(),
        headers={"Authorization": f"Bearer {token}", "Content-Type": "application/json"},
    )
    with urllib.request.urlopen(request, timeout=timeout) as reply:
        return json.loads(reply.read() or "null")


def refusal(method, path, body=None):
    """Returns the status and the error's JSON, or None if the request was accepted."""
    try:
        call(method, path, body)
    except urllib.error.HTTPError as error:
        return error.code, json.load(error)


def add_actor(name):
    """Returns a new actor's id and token."""
    member_id = call("POST", "/members", {"name": name, "job": "actor"})["id"]
    return member_id, call("POST", f"/members/{member_id}/token")["token"]


def sql(statements):
    subprocess.run(["psql", os.environ["DATABASE_URL"], "-qv", "ON_ERROR_STOP=1"], input=statements, text=True, check=True)


@contextlib.contextmanager
def running():
    with open("server.log", "a") as log:
        server = subprocess.Popen(
            [os.environ["PROGRAM"]], env={**os.environ, "ADMIN_TOKEN": ADMIN}, stdout=log, stderr=log
        )
    try:
        for _ in range(600):
            with contextlib.suppress(OSError):
                urllib.request.urlopen(os.environ["URL"] + "/healthz", timeout=5).close()
                break
            assert server.poll() is None, open("server.log").read()
            time.sleep(0.1)
        yield server
    finally:
        server.terminate()
        server.wait()
