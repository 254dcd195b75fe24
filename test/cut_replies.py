#!/usr/bin/env python3
"""Checks that the example client never takes a reply that was cut short for a whole one."""
import io

from support.server import ADDRESS, client, serving


class CutClient(client.Client):
    """Gets only the bytes of its reply that come before `end`, as if the connection closed there."""

    def __init__(self, end):
        super().__init__(*ADDRESS)
        self.end = end

    def send(self, request):
        super().send(request)
        header = self.input.read(6)
        self.whole_reply = header + self.input.read(int.from_bytes(header[2:], "big"))
        self.input = io.BytesIO(self.whole_reply[:self.end])


def expect_no_answer(ask, end):
    try:
        answer = ask(CutClient(end))
    except EOFError:
        return
    raise AssertionError(f"a reply that was cut at {end} gave {answer}")


with serving(["fat (g)", "salt (g)"], [[1, "Peanut butter", "100 g", "", "", "50", ""]]):
    for ask in [
        lambda server: server.lookup(1),
        lambda server: server.total([(1, (10**6, "g"))], [("fat", "g")]),
        lambda server: server.total([(1, (10**6, "g"))], [("fat", "g"), ("salt", "g")]),
        lambda server: server.formula([], [(1, (10**6, "g"))], [("fat", "g"), ("salt", "g")]),
        lambda server: server.search("peanut"),
    ]:
        uncut = CutClient(None)
        assert ask(uncut) == ask(client.Client(*ADDRESS))
        for end in range(len(uncut.whole_reply)):
            expect_no_answer(ask, end)
