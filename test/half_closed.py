#!/usr/bin/env python3
"""Checks that a client which closes its sending side partway through a request gets just the reply before it."""
import socket

from support.server import ADDRESS, client, serving

LOOKUP = client.lookup_request(1)
REPLY = bytes.fromhex("f1 81 0000000e  00000001 05") + b"Flour" + bytes.fromhex("00 00 0000")

with serving([], [[1, "Flour", "100 g", "", ""]]):
    server = client.Client(*ADDRESS)
    server.send(LOOKUP + LOOKUP[:7])
    server.socket.shutdown(socket.SHUT_WR)
    assert server.input.read() == REPLY
