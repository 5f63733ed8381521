#!/usr/bin/env python3
"""Runs the built program, PROGRAM, on a terminal, with its input or its output redirected."""
import os
import pty
from pathlib import Path

NO_TERMINAL = (
    "wrong_century: can't use the terminal: there's no terminal to read keys from or to draw on\n"
)


def on_terminal(command):
    """Returns the exit code, what reached the terminal, and standard error."""
    child, terminal = pty.fork()
    if child == 0:
        os.execlp("sh", "sh", "-c", f"{command} 2> errors")
    shown = b""
    try:
        while chunk := os.read(terminal, 4096):
            shown += chunk
    except OSError:  # This is how Linux says that the terminal has closed.
        pass
    code = os.waitstatus_to_exitcode(os.waitpid(child, 0)[1])
    return code, shown.decode(), Path("errors").read_text()


for command in ['echo q | "$PROGRAM" 1', '"$PROGRAM" 1 < /dev/null', '"$PROGRAM" 1 > /dev/null']:
    result = on_terminal(command)
    assert result == (1, "", NO_TERMINAL), (command, result)

code, shown, errors = on_terminal('echo q | "$PROGRAM" --help')
assert code == 0 and "--holds N" in shown and errors == "", (code, shown, errors)
