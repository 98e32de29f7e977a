#!/usr/bin/env python3
"""Runs the built server with the largest runs and comparisons that it allows, and a long queue."""
import datetime, http.cookiejar, json, os, subprocess, time, urllib.error, urllib.request, uuid

URL = os.environ["URL"]
opener = urllib.request.build_opener(urllib.request.HTTPCookieProcessor(http.cookiejar.CookieJar()))
slowest = {}


def call(name, **arguments):
    headers = {"content-type": "application/json", "origin": URL, "idempotency-key": str(uuid.uuid4())}
    request = urllib.request.Request(f"{URL}/_calls/{name}", json.dumps(arguments).encode(), headers)
    began = time.monotonic()
    try:
        reply = json.load(opener.open(request))
    except urllib.error.HTTPError as refusal:
        raise SystemExit(f"{name}: {refusal.code} {refusal.read()}")
    slowest[name] = max(slowest.get(name, 0), time.monotonic() - began)
    return reply


def wait_for_server():
    for _ in range(300):
        try:
            return opener.open(f"{URL}/healthz")
        except OSError:
            time.sleep(0.1)
    raise SystemExit("the server didn't start")


def open_run():
    starts = datetime.date.today() + datetime.timedelta(days=7)
    return call("production/open", capacity=384, plan={"starts": starts.isoformat()})


def order(codes):
    choice = {"candidates": codes, "references": ["REFERENCE"]}
    return call("orders/place", about={"title": "Screen"}, choice=choice)


def fill_the_lab():
    call("account/sign_in", email="admin@example.com", password="a-long-password")
    codes = [f"KESTREL-ROUND-3-{i:05}" for i in range(5000)]
    call("catalog/add", codes=codes, details={"kind": "candidate"})
    call("catalog/add", codes=["REFERENCE"], details={"kind": "reference"})

    # Ten full runs. Fifty more comparisons share the first, and a hundred have to wait.
    for i in range(10):
        open_run()
        order(codes[i * 383 :][:383])
    for _ in range(50):
        order(codes[:383])
    for i in range(100):
        order(codes[3830 + i :][:383])
    assert len(call("runs/waiting")) == 100

    # Each of these tries the whole queue again.
    call("orders/cancel", seen=call("comparisons/one", number=10)["standing"])
    assert open_run() == 11
    assert len(call("runs/waiting")) == 98

    first = call("runs/one", number=1)
    assert len(first["tubes"]) == 384 and first["tubes_saved"] == 50 * 384
    call("production/lock", seen=first)
    call("order_form/forecast", choice={"candidates": codes[-383:], "references": ["REFERENCE"]})
    for query in ["catalog/list", "comparisons/mine", "runs/unfinished", "chores/list"]:
        call(query)


settings = {"ADMIN_EMAIL": "admin@example.com", "ADMIN_PASSWORD": "a-long-password", "DATA": "data"}
server = subprocess.Popen([os.environ["PROGRAM"]], env=os.environ | settings, stderr=subprocess.DEVNULL)
try:
    wait_for_server()
    fill_the_lab()
finally:
    server.terminate()
    server.wait()

for name, seconds in slowest.items():
    print(f"{name}: {seconds * 1000:.0f} ms at most")
