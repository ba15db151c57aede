#!/usr/bin/env python3
"""Browses and marks a tree of over 100,000 files, and checks the list against the rules."""
import random
from pathlib import Path

from checks import check_tight_cover, timed
from session import Session

AREAS, DRIVERS, FILES, PEOPLE = 100, 40, 25, 2500
rng = random.Random(1)
sections = []
reviewers = {}
reasons = {}


def add_section(*patterns):
    people = rng.sample(range(PEOPLE), rng.randint(1, 3))
    addresses = [f"Person {person} <p{person}@example.org>" for person in people]
    lines = [f"SECTION {len(sections)}", *(f"M: {address}" for address in addresses), *patterns]
    sections.append("\n".join(lines))
    return set(addresses), f"  maintains {lines[0]} ({patterns[0]})"


def add_file(path, section):
    reviewers[path], reasons[path] = section


for area in range(AREAS):
    top = f"drivers/area{area}"
    area_section = add_section(f"F: {top}/", f"X: {top}/old/")
    reviewers[f"{top}/old/gone.c"] = set()
    add_file(f"{top}/chip{area}-core.c", add_section(f"F: drivers/*/*chip{area}-*"))
    add_file(f"{top}/bus/{area}/port{area}.c", add_section(f"F: **/bus/*/port{area}.c"))
    for driver in range(DRIVERS):
        folder = f"{top}/driver{driver}"
        driver_section = add_section(f"F: {folder}/", f"X: {folder}/*.bin")
        add_file(f"{folder}/firmware.bin", area_section)
        for file in range(FILES):
            add_file(f"{folder}/file{file}.c", driver_section)

Path("MAINTAINERS").write_text("\n\n".join(sections))
Path("paths").write_text("\n".join(reviewers))

session = Session('"$PROGRAM" paths MAINTAINERS')
for keys, word in [
    ("", "quit"),
    ("2", "Person"),
    ("3", "Claims"),
    ("4\r", "gone.c"),
    ("1/chip77\r", "core.c"),
    ("h ", "marked"),
]:
    with timed(repr(keys)):
        session.press(keys, until=word)

whole_list = session.finish("q")
*recipients, unowned, _legend = whole_list.split("\n\n")
listed = {paragraph.splitlines()[0] for paragraph in recipients}
assert len(listed) == len(recipients), "someone is listed twice"

reported = {line.strip() for line in unowned.splitlines() if line.startswith("    ")}
assert reported == {path for path, people in reviewers.items() if not people}

check_tight_cover(reviewers.values(), present=listed, picked=listed)

printed = []
for paragraph in recipients:
    person, *lines = paragraph.splitlines()
    for line in lines:
        if line.startswith("  maintains "):
            reason = line
        else:
            printed.append((person, reason, line))

expected = [
    (person, reasons[path], f"  {'*' if len(people & listed) == 1 else ' '} {path}")
    for path, people in reviewers.items()
    for person in people & listed
]
assert sorted(printed) == sorted(expected), "a file, a reason or a star is wrong"

# Giving the folders in --changed, however often, prints what marking all of their files did.
folders = [path.rpartition("/")[0] for path in reviewers]
for changed in [folders, ["./"] * len(reviewers)]:
    Path("changed").write_text("\n".join(changed))
    with timed(f"{len(changed)} lines such as {changed[0]}"):
        session = Session('"$PROGRAM" paths MAINTAINERS --changed changed 2> warnings')
        session.press("", until="quit")

    assert session.finish("q") == whole_list, "a folder gives another list than its files"
    assert Path("warnings").read_text() == ""

# So does dealing the files out to a thousand lists.
paths = list(reviewers)
for at in range(1000):
    Path(f"list{at}").write_text("\n".join(paths[at::1000]))

options = " ".join(f"-c list{at}" for at in range(1000))
with timed("1000 lists"):
    session = Session(f'"$PROGRAM" paths MAINTAINERS {options}')
    session.press("", until="quit")

assert session.finish("q") == whole_list, "several lists give another list than one"
