#!/usr/bin/env python3
"""Three scientists each order 400 of the largest comparisons in one run, and a manager locks it.

Filling the run takes over ten minutes, so the gate doesn't run this. After `stet build`:

    PROGRAM=tmp/main slow/shared_run.py
"""
import pathlib, re, sys, tempfile, time

sys.path.insert(0, str(pathlib.Path(__file__).parent.parent / "test"))
from built_server import PASSWORD, Client, Refused, call, serving, wait_for
from lab_steps import codes, lock, open_run, order, stock_the_catalog


def new_scientist(name, log):
    """Joins with the code that the server prints in place of mailing it, and is let in."""
    scientist, email, start = Client(), f"{name}@example.com", len(log.read_text())
    try:
        scientist.call("account/join", name=name, email=email, password=PASSWORD)
    except Refused as refusal:
        assert "code" in str(refusal), refusal
    code = wait_for("a code", lambda: re.search(r"mail: +(\w+-\w+-\w+)", log.read_text()[start:]))[1]
    scientist.call("account/join", name=name, email=email, password=PASSWORD, code=code)
    call("people/let_in", id=next(it["id"] for it in call("people/list") if it["email"] == email))
    return scientist


def fill_a_run(log):
    stock_the_catalog(codes[:383])
    open_run()
    for scientist in [new_scientist(name, log) for name in ["ann", "bo", "cy"]]:
        for _ in range(400):
            order(codes[:383], by=scientist)


def lock_it():
    began = time.monotonic()
    assert len(call("runs/orders_in", number=1)) == 1200
    lock(1)
    print(f"looking and locking took {time.monotonic() - began:.1f} s")

    run = call("runs/one", number=1)
    assert run["stage"] == "locked" and len(run["tubes"]) == 384
    assert all(tube["needed_by"] == list(range(1, 1201)) for tube in run["tubes"])


with tempfile.TemporaryDirectory() as folder:
    log = pathlib.Path(folder, "log")
    with log.open("w") as output, serving(f"{folder}/data", log=output):
        fill_a_run(log)
        lock_it()
