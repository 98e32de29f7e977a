#!/usr/bin/env python3
"""Runs the built server with the largest runs and comparisons that it allows, and a long queue.

Then one person orders all that they can, and the lab has to go on working.
"""
import contextlib, csv, datetime, http.cookiejar, json, os, subprocess, time, urllib.error, urllib.request, uuid

URL = os.environ["URL"]
cookies = http.cookiejar.CookieJar()
opener = urllib.request.build_opener(urllib.request.HTTPCookieProcessor(cookies))
slowest = {}
codes = [f"KESTREL-ROUND-3-{i:05}" for i in range(5000)]


class Refused(Exception):
    pass


def call(name, **arguments):
    headers = {"content-type": "application/json", "origin": URL, "idempotency-key": str(uuid.uuid4())}
    request = urllib.request.Request(f"{URL}/_calls/{name}", json.dumps(arguments).encode(), headers)
    began = time.monotonic()
    try:
        reply = json.load(opener.open(request))
    except urllib.error.HTTPError as refusal:
        raise Refused(f"{name}: {refusal.code} {refusal.read()}") from None
    slowest[name] = max(slowest.get(name, 0), time.monotonic() - began)
    return reply


def wait_for_server():
    for _ in range(300):
        try:
            return opener.open(f"{URL}/healthz")
        except OSError:
            time.sleep(0.1)
    raise SystemExit("the server didn't start")


def open_run():
    starts = datetime.date.today() + datetime.timedelta(days=7)
    return call("production/open", capacity=384, plan={"starts": starts.isoformat()})


def order(codes):
    choice = {"candidates": codes, "references": ["REFERENCE"]}
    return call("orders/place", order={"about": {"title": "Screen"}, "choice": choice})


def cancel(number):
    call("orders/cancel", seen=call("comparisons/one", number=number)["standing"])


def stock_the_catalog():
    call("catalog/add", codes=codes, details={"kind": "candidate"})
    call("catalog/add", codes=["REFERENCE"], details={"kind": "reference"})


def fill_the_lab():
    # Ten full runs. Fifty more comparisons share the first, and a hundred have to wait.
    for i in range(10):
        open_run()
        order(codes[i * 383 :][:383])
    for _ in range(50):
        order(codes[:383])
    for i in range(100):
        order(codes[3830 + i :][:383])
    assert len(call("runs/waiting")) == 100

    # Each of these tries the whole queue again.
    cancel(10)
    assert open_run() == 11
    assert len(call("runs/waiting")) == 98

    first = call("runs/one", number=1)
    assert len(first["tubes"]) == 384 and first["tubes_saved"] == 50 * 384
    call("production/lock", seen=first["stamp"])
    call("order_form/forecast", choice={"candidates": codes[-383:], "references": ["REFERENCE"]})
    for query in ["catalog/list", "comparisons/mine", "runs/unfinished", "chores/list"]:
        call(query)


def flood(choices):
    """Orders each of these, until the server says that one person has ordered enough."""
    for choice in choices:
        try:
            order(choice)
        except Refused as refusal:
            assert "too_many_orders" in str(refusal), refusal
            return


def flood_the_waiting_list():
    for i in range(10):
        open_run()
        order(codes[i * 383 :][:383])
    flood(codes[3830 + i % 700 :][:383] for i in range(8000))
    cancel(11)
    cancel(1)
    open_run()


def flood_one_run():
    flood(codes[:383] for _ in range(1500))
    call("production/lock", seen=call("runs/one", number=open_run())["stamp"])


def edit_all_that_was_ordered():
    flood(codes[:383] for _ in range(500))
    run = open_run()
    for code in codes[:383]:
        assert call("catalog/times_pending", code=code) == 500
        now = {"kind": "candidate", "target": "α" * 60, "format": "β" * 60}
        call("catalog/update", code=code, change={"was": {"kind": "candidate"}, "now": now})

    assert [it["differs"] for it in call("comparisons/mine")] == [True] * 500
    assert len(call("comparisons/one", number=500)["differences"]) == 2 * 383
    rows = list(csv.reader(opener.open(f"{URL}/sheets/runs/{run}/instruments").read().decode().splitlines()))
    assert [row[0] for row in rows] == ["Tube"] + [str(number) for number in range(1, 385)]
    assert rows[1] == ["1", codes[0], "Candidate", "α" * 60, "β" * 60, " ".join(f"#{it}" for it in range(1, 501))]


def order_one_design_at_a_time():
    first, _ = open_run(), open_run()
    flood([code] for code in codes[:600])
    assert len(call("comparisons/mine")) == 500
    cancel(500)
    flood([code] for code in codes[600:700])
    assert len(call("comparisons/mine")) == 501

    # The 383 in a locked run no longer count.
    call("production/lock", seen=call("runs/one", number=first)["stamp"])
    flood([code] for code in codes[700:1200])
    assert len(call("comparisons/mine")) == 501 + 383


@contextlib.contextmanager
def serving(data):
    settings = {"ADMIN_EMAIL": "admin@example.com", "ADMIN_PASSWORD": "a-long-password", "DATA": data}
    server = subprocess.Popen([os.environ["PROGRAM"]], env=os.environ | settings, stderr=subprocess.DEVNULL)
    try:
        wait_for_server()
        call("account/sign_in", email="admin@example.com", password="a-long-password")
        yield
    finally:
        server.terminate()
        server.wait()


def play(scenes):
    for scene in scenes:
        with serving(scene.__name__):
            stock_the_catalog()
            scene()

    for name, seconds in slowest.items():
        print(f"{name}: {seconds * 1000:.0f} ms at most")


if __name__ == "__main__":
    play([fill_the_lab, flood_the_waiting_list, flood_one_run, edit_all_that_was_ordered, order_one_design_at_a_time])
