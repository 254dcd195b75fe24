#!/usr/bin/env python3
"""Fills the built server, by giving it few file descriptors, and checks what each client is told."""
import resource
import time

from support.server import ADDRESS, client, serving

DESCRIPTORS = 128
FLOUR = ("Flour", ("unknown",), ("unknown",), [])


def limit_descriptors():
    resource.setrlimit(resource.RLIMIT_NOFILE, (DESCRIPTORS, DESCRIPTORS))


def admitted():
    """Returns a client that has been answered, or none if it was told that the server is busy."""
    newcomer = client.Client(*ADDRESS)
    try:
        assert newcomer.lookup(1) == FLOUR
        return newcomer
    except client.Rejected as error:
        assert error.args == (4, [])
        assert newcomer.input.read() == b"", "the connection is then closed"
        return None


with serving([], [[1, "Flour", "100 g", "", ""]], limit_descriptors):
    clients = []
    while newcomer := admitted():
        clients.append(newcomer)
        assert len(clients) < DESCRIPTORS
    print(f"full with {len(clients)} clients")
    assert len(clients) >= DESCRIPTORS // 2
    assert not admitted()
    assert all(each.lookup(1) == FLOUR for each in clients)

    # The server needs a moment to notice that a client has left.
    clients.clear()
    deadline = time.monotonic() + 30
    while not admitted():
        assert time.monotonic() < deadline, "there's room again"
        time.sleep(0.05)
