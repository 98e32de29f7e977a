#!/usr/bin/env python3
"""Fails the largest runs and remakes the largest comparisons, through the built server."""
from built_server import Refused, call
from lab_steps import cancel, codes, flood, lock, open_run, order, order_the_most_remakes, play, remake

ALL_TUBES = list(range(1, 385))
LONGEST_REASON = "🧪" * 200


def remake_a_whole_run():
    run, first = open_run(), order(codes[:383])
    lock(run)
    call("failures/mark", number=run, tubes=ALL_TUBES, reason=LONGEST_REASON)
    assert call("comparisons/one", number=first)["lost"] == codes[:383]

    flood([code] for code in codes[383:1000])
    assert len(call("runs/waiting")) == 500
    try:
        remake(first, codes[:383])
        raise SystemExit("a remake has to count toward the 500")
    except Refused as refusal:
        assert "too_many_orders" in str(refusal), refusal

    # It differs from the original in every way that it can.
    for code in codes[:383]:
        now = {"kind": "candidate", "target": "🧬" * 60, "format": "🧫" * 60}
        call("catalog/update", code=code, change={"was": {"kind": "candidate"}, "now": now})

    cancel(2)
    second = remake(first, codes[:383])
    assert len(call("comparisons/one", number=second)["differences"]) == 2 * 383
    assert call("runs/waiting")[0]["number"] == second
    assert [tube["needed_by"] for tube in call("runs/one", number=open_run())["tubes"]] == [[second]] * 384

    call("production/complete", number=run)
    assert sum(entry["tubes_failed"] for entry in call("catalog/list")) == 384
    call("failures/take_back", number=run, seen=call("runs/one", number=run)["failures"])
    assert call("comparisons/one", number=first)["standing"]["status"] == "ready"


def remake_one_candidate_at_a_time():
    first, _ = order_the_most_remakes()
    assert [it["candidates"] for it in call("comparisons/one", number=first)["remakes"]] == [[code] for code in codes[:192]]
    assert len(call("runs/orders_in", number=open_run())) == 192


def fail_a_run_that_many_share():
    flood(codes[:383] for _ in range(500))
    run = open_run()
    lock(run)
    call("failures/mark", number=run, tubes=ALL_TUBES, reason=LONGEST_REASON)
    call("production/complete", number=run)
    assert [it["status"] for it in call("comparisons/mine")] == ["incomplete"] * 500


play([remake_a_whole_run, remake_one_candidate_at_a_time, fail_a_run_that_many_share])
