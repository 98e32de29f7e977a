#!/usr/bin/env python3
"""Cancels and restores the largest comparisons, through the built server."""
from built_server import Refused, call
from lab_steps import cancel, codes, fill_ten_runs, flood, open_run, order, order_the_most_remakes, play


def restore(number):
    assert "until" in call("restoring/offer", number=number)
    call("restoring/restore", number=number)


def edit_all(was, now):
    for code in codes[:383]:
        call("catalog/update", code=code, change={"was": was, "now": now})


def restore_to_a_run_that_many_share():
    """Meanwhile, it comes to differ in every way that it can."""
    ordered = {"kind": "candidate", "target": "🧬" * 60, "format": "🧫" * 60}
    edit_all({"kind": "candidate"}, ordered)
    first = order(codes[:383])
    cancel(first)
    edit_all(ordered, {"kind": "candidate"})
    flood(codes[:383] for _ in range(499))
    run = open_run()

    restore(first)
    assert len(call("comparisons/one", number=first)["differences"]) == 2 * 383
    assert [tube["needed_by"] for tube in call("runs/one", number=run)["tubes"]] == [[*range(2, 501), first]] * 384


def restore_to_a_full_waiting_list():
    fill_ten_runs()
    flood(codes[3830 + i :][:383] for i in range(500))
    cancel(11)
    newest = order(codes[-383:])
    try:
        restore(11)
        raise SystemExit("a restored comparison has to count toward the 500")
    except Refused as refusal:
        assert "too_many_orders" in str(refusal), refusal

    cancel(newest)
    restore(11)
    assert [it["number"] for it in call("runs/waiting")] == list(range(11, 501))


def restore_one_of_the_most_remakes():
    _, remakes = order_the_most_remakes()
    cancel(remakes[0])
    restore(remakes[0])
    assert [it["number"] for it in call("runs/waiting")] == remakes


play([restore_to_a_run_that_many_share, restore_to_a_full_waiting_list, restore_one_of_the_most_remakes])
