#!/usr/bin/env python3
"""Prefers more and more of the people behind 100,000 changed files, and checks the list's rules."""
import os
import random
import subprocess
from pathlib import Path

from checks import check_tight_cover, timed

DRIVERS, FILES, PEOPLE = 4000, 25, 2500
rng = random.Random(1)

addresses = [f"p{person}@example.org" for person in range(PEOPLE)]
teams = [rng.sample(addresses, rng.choice([1, 2, 2, 2, 2, 3, 3, 4])) for _ in range(DRIVERS)]
sections = [
    "\n".join(["SECTION", *(f"M: {address}" for address in team), f"F: driver{driver}/"])
    for driver, team in enumerate(teams)
]
paths = [f"driver{driver}/file{file}.c" for driver in range(DRIVERS) for file in range(FILES)]
Path("MAINTAINERS").write_text("\n\n".join(sections))
Path("paths").write_text("\n".join([*paths, "README"]))
named = sorted(set().union(*teams))


def run_preferring(preferred):
    arguments = ["paths", "MAINTAINERS", "--changed", "paths", "--print"]
    for address in preferred:
        arguments += ["--prefer", address]

    with timed(f"preferring {len(preferred)}"):
        run = subprocess.run(
            [os.environ["PROGRAM"], *arguments],
            capture_output=True,
            text=True,
            check=True,
            timeout=60,
        )

    return run.stdout, run.stderr


for count in [5, 400, 1200, len(named)]:
    preferred = rng.sample(named, count)
    printed, warnings = run_preferring(preferred)
    assert run_preferring(preferred[::-1]) == (printed, warnings), "the options' order matters"

    *recipients, unowned, _legend = printed.split("\n\n")
    assert unowned == "Unowned\n  claimed by no section\n    README"
    listed = {paragraph.splitlines()[0] for paragraph in recipients}
    check_tight_cover(teams, present=listed, picked=listed)

    left_off = sorted(line.split()[2] for line in warnings.splitlines())
    assert left_off == sorted(set(preferred) - listed), "standard error names the wrong people"
