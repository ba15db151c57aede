#!/usr/bin/env python3
"""Addresses a change to 100,000 files, and checks the headers as Python's mail parser reads them."""
import email
import email.policy
import os
import random
import re
import subprocess
from pathlib import Path

from checks import check_tight_cover, timed
from session import Session

AREAS, DRIVERS, FILES, PEOPLE = 100, 40, 25, 2500
rng = random.Random(1)

# Each name ends in a number, so none is a quoted string already.
names = {
    f"p{person}@example.org": "".join(rng.choices('()<>[]:;@\\,."aé', k=4)) + str(person)
    for person in range(PEOPLE)
}
addresses = list(names)
skipped = set(rng.sample(addresses, 400)) | {"list7@example.org"}
sections = []
lists = []


def shown_name(address):
    """A name that has another address in it keeps just its other words."""
    name = names.get(address, "")
    words = re.findall('[^ <>(),;:"]+', name)
    kept = [word for word in words if word.find("@") < 1]
    return name if kept == words else " ".join(kept)


def add_section(pattern):
    """Returns the section's maintainers and all of its people, apart from those who are skipped."""
    people = rng.sample(addresses, rng.randint(1, 4))
    maintainers = people[: rng.randint(0, len(people))]
    lists.append(f"list{rng.randrange(500)}@example.org")
    lines = [f"{'M' if one in maintainers else 'R'}: {names[one]} <{one}>" for one in people]
    sections.append("\n".join(["SECTION", *lines, f"L: {lists[-1]} (open)", f"F: {pattern}"]))
    return set(maintainers) - skipped, set(people) - skipped


mergers = {}
reviewers = {}
for area in range(AREAS):
    area_mergers, area_people = add_section(f"area{area}/")
    for driver in range(DRIVERS):
        driver_mergers, driver_people = add_section(f"area{area}/driver{driver}/")
        for file in range(FILES):
            path = f"area{area}/driver{driver}/file{file}.c"
            mergers[path] = driver_mergers or area_mergers
            reviewers[path] = driver_people or area_people

Path("MAINTAINERS").write_text("\n\n".join(sections), encoding="utf-8")
Path("paths").write_text("\n".join(reviewers))
arguments = ["paths", "MAINTAINERS", "--changed", "paths"]
for address in sorted(skipped):
    arguments += ["--skip", address.upper()]

with timed("--mail --print"):
    run = subprocess.run(
        [os.environ["PROGRAM"], *arguments, "--mail", "--print"],
        stdin=subprocess.DEVNULL,
        start_new_session=True,  # This leaves it no terminal.
        capture_output=True,
        encoding="utf-8",
        check=True,
    )

message = email.message_from_string(run.stdout, policy=email.policy.SMTPUTF8)
assert message.keys() == ["To", "Cc"] and not message.get_payload()
headers = [message[name] for name in ["To", "Cc"]]
assert not any(header.defects for header in headers), "a header is malformed"
to, cc = ([one.addr_spec for one in header.addresses] for header in headers)
for header in headers:
    for one in header.addresses:
        assert one.display_name == shown_name(one.addr_spec), "a name doesn't read back"

mailed = set(to + cc)
assert len(mailed) == len(to + cc) == len(run.stdout.splitlines()), "an address comes twice"
assert not mailed & skipped, "a skipped address is mailed"

copied = [address for address in cc if address in names]
assert cc == copied + [address for address in dict.fromkeys(lists) if address not in skipped]

assert copied, "no merger is copied"
check_tight_cover(mergers.values(), present=mailed, picked=copied)

prefix = "whoreviews: warning: nobody in To reviews "
named = [line[len(prefix):] for line in run.stderr.splitlines() if line.startswith(prefix)]
in_to = set(to)
assert named and named == sorted(path for path, people in reviewers.items() if not people & in_to)
assert not any(reviewers[path] for path in named), "a file's reviewers were passed over"

# On the screen, skipping someone and bringing them back leaves the same headers.
session = Session(f'"$PROGRAM" {" ".join(arguments)} 2> warnings')
for keys, word in [("", "quit"), ("m6", "To:"), ("3", "Claims"), ("x6", "To:"), ("3", "Claims")]:
    with timed(repr(keys)):
        session.press(keys, until=word)

assert session.finish("xq") == run.stdout
