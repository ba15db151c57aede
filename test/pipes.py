#!/usr/bin/env python3
"""Checks that either list can come from a pipe, and that only the recipients are redirected."""
from pathlib import Path

from session import Session

Path("MAINTAINERS").write_text("NET\nM: Ann <ann@example.org>\nF: net/\n")
Path("paths").write_text("README\nnet/a.c\nnet/b.c\n")
Path("changed").write_text("README\nnet/b.c\n")

EXPECTED = """\
Ann <ann@example.org>
  maintains NET (F: net/)
  * net/b.c

Unowned
  claimed by no section
    README

* Nobody else on this list reviews this file.
"""

for command in [
    'cat paths | "$PROGRAM" - MAINTAINERS --changed changed',
    'cat changed | "$PROGRAM" paths MAINTAINERS --changed -',
    """bash -c '"$PROGRAM" <(cat paths) MAINTAINERS --changed <(cat changed)'""",
    """bash -c 'head -1 changed | "$PROGRAM" paths MAINTAINERS -c - -c <(tail -1 changed)'""",
]:
    session = Session(command)
    session.press("", until="quit")
    printed = session.finish("q")
    assert printed == EXPECTED, (command, printed)
