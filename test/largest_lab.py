#!/usr/bin/env python3
"""Runs the built server with the largest runs and comparisons that it allows, and a long queue.

Then one person orders all that they can, and the lab has to go on working.
"""
import csv
from built_server import admin, call
from lab_steps import cancel, codes, fill_ten_runs, flood, lock, open_run, order, play


def fill_the_lab():
    # Fifty more comparisons share the first run, and a hundred have to wait.
    fill_ten_runs()
    for _ in range(50):
        order(codes[:383])
    for i in range(100):
        order(codes[3830 + i :][:383])
    assert len(call("runs/waiting")) == 100

    # Each of these tries the whole queue again.
    cancel(10)
    assert open_run() == 11
    assert len(call("runs/waiting")) == 98

    first = call("runs/one", number=1)
    assert len(first["tubes"]) == 384 and first["tubes_saved"] == 50 * 384
    lock(1)
    call("order_form/forecast", choice={"candidates": codes[-383:], "references": ["REFERENCE"]})
    for query in ["catalog/list", "comparisons/mine", "runs/unfinished", "chores/list"]:
        call(query)


def flood_the_waiting_list():
    fill_ten_runs()
    flood(codes[3830 + i % 700 :][:383] for i in range(8000))
    cancel(11)
    cancel(1)
    open_run()


def flood_one_run():
    flood(codes[:383] for _ in range(1500))
    lock(open_run())


def edit_all_that_was_ordered():
    flood(codes[:383] for _ in range(500))
    run = open_run()
    for code in codes[:383]:
        assert call("catalog/times_pending", code=code) == 500
        now = {"kind": "candidate", "target": "α" * 60, "format": "β" * 60}
        call("catalog/update", code=code, change={"was": {"kind": "candidate"}, "now": now})

    assert [it["differs"] for it in call("comparisons/mine")] == [True] * 500
    assert len(call("comparisons/one", number=500)["differences"]) == 2 * 383
    rows = list(csv.reader(admin.get(f"/sheets/runs/{run}/instruments").splitlines()))
    assert [row[0] for row in rows] == ["Tube"] + [str(number) for number in range(1, 385)]
    assert rows[1] == ["1", codes[0], "Candidate", "α" * 60, "β" * 60, " ".join(f"#{it}" for it in range(1, 501))]


def order_one_design_at_a_time():
    first, _ = open_run(), open_run()
    flood([code] for code in codes[:600])
    assert len(call("comparisons/mine")) == 500
    cancel(500)
    flood([code] for code in codes[600:700])
    assert len(call("comparisons/mine")) == 501

    # The 383 in a locked run no longer count.
    lock(first)
    flood([code] for code in codes[700:1200])
    assert len(call("comparisons/mine")) == 501 + 383


play([fill_the_lab, flood_the_waiting_list, flood_one_run, edit_all_that_was_ordered, order_one_design_at_a_time])
