"""What the large_ scripts share."""
import time
from contextlib import contextmanager


@contextmanager
def timed(what):
    start = time.monotonic()
    yield
    print(f"{what} took {time.monotonic() - start:.2f} s")


def check_tight_cover(teams, present, picked):
    """Each team that has anyone has someone present, and nobody who was picked is spare."""
    covering = [present.intersection(team) for team in teams if team]
    assert all(covering), "a file has nobody"
    needed = set().union(*(people for people in covering if len(people) == 1))
    assert needed.issuperset(picked), "someone could be removed"
