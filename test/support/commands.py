"""Runs the example client as a command."""
import contextlib
import io
import pathlib
import sys

from support.server import ADDRESS, client

CODE = compile(pathlib.Path(client.__file__).read_text(encoding="utf-8"), client.__file__, "exec")


def run(words, address="%s:%d" % ADDRESS):
    """Returns what's printed, and the message that the client exits with, if any. A traceback fails the script.

    There are thousands of commands, so they run in this process. test/demo.sh starts real ones, and checks that a
    message goes to standard error, with the exit code 1.
    """
    sys.argv = [client.__file__, address, *words]
    with contextlib.redirect_stdout(io.StringIO()) as output:
        try:
            exec(CODE, {"__name__": "__main__"})
        except SystemExit as exit:
            return output.getvalue(), exit.code
    return output.getvalue(), None
