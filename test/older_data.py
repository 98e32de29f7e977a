#!/usr/bin/env python3
"""Opens data that was saved before the app had failed tubes, marks a tube, orders a remake,
and cancels and restores a comparison.

The build of commit 2594dbf saved it. Run 1 is complete, with A, B and REFERENCE. It has #1, which
is of A and B, and #2, which is of B. #3 is waiting. A's format was then changed from IgG1 to Fab.
"""
import pathlib, tarfile
from built_server import call, serving
from lab_steps import cancel


def statuses():
    return {it["number"]: it["status"] for it in call("comparisons/mine")}


def counts():
    return [(it["code"], it["tubes_failed"], it["tubes_made"]) for it in call("catalog/list")]


pathlib.Path("data").mkdir(0o700)
with tarfile.open(pathlib.Path(__file__).parent / "data/before_failed_tubes.tar.gz") as saved:
    for file in saved:
        pathlib.Path("data", file.name).write_bytes(saved.extractfile(file).read())

with serving("data"):
    assert statuses() == {1: "ready", 2: "ready", 3: "waiting"}
    assert call("runs/one", number=1)["failures"] == []
    assert counts() == [("A", 0, 1), ("B", 0, 1), ("REFERENCE", 0, 1)]

    call("failures/mark", number=1, tubes=[1], reason="No expression")
    told = call("remakes/offer", number=1)["differences"]
    assert told == [{"code": "A", "aspect": "format", "ordered": "IgG1", "made": "Fab"}]
    assert call("remakes/order", number=1, told=told, candidates=["A"]) == 4

with serving("data"):
    assert statuses() == {1: "incomplete", 2: "ready", 3: "waiting", 4: "waiting"}
    assert counts() == [("A", 1, 1), ("B", 0, 1), ("REFERENCE", 0, 1)]
    assert [it["number"] for it in call("runs/waiting")] == [4, 3]
    assert call("comparisons/one", number=4)["differences"] == told

    waiting = call("comparisons/one", number=3)
    cancel(3)
    call("restoring/restore", number=3)
    assert call("comparisons/one", number=3) == waiting
