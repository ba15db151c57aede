#!/usr/bin/env python3
"""Checks that any stream can be a pipe or a file, and that only the recipients are redirected."""
import os
import subprocess
from pathlib import Path

from session import Session

Path("MAINTAINERS").write_text("NET\nM: Ann <ann@example.org>\nF: net/\n")
Path("paths").write_text("README\nnet/a.c\nnet/b.c\n")
Path("changed").write_text("README\nnet/b.c\n")

EXPECTED = """\
Ann <ann@example.org>
  maintains NET (F: net/)
  * net/b.c

Unowned
  claimed by no section
    README

* Nobody else on this list reviews this file.
"""

for command in [
    'cat paths | "$PROGRAM" - MAINTAINERS --changed changed',
    'cat changed | "$PROGRAM" paths MAINTAINERS --changed -',
    """bash -c '"$PROGRAM" <(cat paths) MAINTAINERS --changed <(cat changed)'""",
    """bash -c 'head -1 changed | "$PROGRAM" paths MAINTAINERS -c - -c <(tail -1 changed)'""",
    'cat paths | "$PROGRAM" /dev/stdin MAINTAINERS --changed changed',
    'cat MAINTAINERS | "$PROGRAM" paths /dev/stdin --changed changed',
    'echo changed | xargs "$PROGRAM" paths MAINTAINERS --changed',
    '"$PROGRAM" paths MAINTAINERS --changed changed < /dev/null',
    '"$PROGRAM" paths MAINTAINERS --changed changed <&-',
]:
    session = Session(command)
    session.press("", until="quit")
    printed = session.finish("q")
    assert printed == EXPECTED, (command, printed)

# The loop only gets its second line if the first run leaves standard input unread.
Path("lists").write_text("changed\nchanged\n")
loop = 'while read list; do "$PROGRAM" paths MAINTAINERS --changed "$list"; done'
for command in [f"cat lists | {loop}", f"{loop} < lists"]:
    session = Session(command)
    session.press("", until="quit")
    session.press("q", until="quit")
    printed = session.finish("q")
    assert printed == EXPECTED * 2, (command, printed)

run = subprocess.run(
    [os.environ["PROGRAM"], "paths", "MAINTAINERS", "--changed", "changed"],
    input="q",
    start_new_session=True,  # This leaves it no terminal.
    capture_output=True,
    text=True,
    timeout=60,
)
assert run.returncode == 1 and not run.stdout and "can't use the terminal" in run.stderr, run
