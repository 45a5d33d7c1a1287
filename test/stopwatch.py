"""Times the server's replies."""
import os
import time

from service import call
from troupe import PAGE


def timed(method, path, body=None):
    """Makes a call, and prints how long it took."""
    start = time.monotonic()
    reply = call(method, path, body)
    print(f"{method} {path[:40]}: {time.monotonic() - start:.2f} s")
    return reply


def processor_seconds(server):
    with open(f"/proc/{server.pid}/stat") as stat:
        user, system = stat.read().rpartition(")")[2].split()[11:13]
    return (int(user) + int(system)) / os.sysconf("SC_CLK_TCK")


def statuses_in_time(server, what):
    """Gets the page. Other scripts may be running, so it goes by the server's processor time, and even
    that can double, so it has three tries."""
    for _ in range(3):
        start = processor_seconds(server)
        verdicts = call("GET", PAGE)["items"]
        seconds = processor_seconds(server) - start
        print(f"{what}: {seconds:.1f} s")
        if seconds <= 10:
            return [verdict["status"] for verdict in verdicts]
    raise AssertionError(f"{what} took {seconds:.1f} s")
