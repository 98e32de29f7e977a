#!/usr/bin/env python3
"""Three scientists each order 400 of the largest comparisons in one run, and a manager locks it.

Filling the run takes over ten minutes, so the gate doesn't run this. After `stet build`:

    PROGRAM=tmp/main slow/shared_run.py
"""
import datetime, http.cookiejar, json, os, pathlib, re, subprocess, tempfile, time, urllib.error, urllib.request, uuid

PORT = os.environ.get("PORT", "8090")
URL = f"http://127.0.0.1:{PORT}"
PASSWORD = "a-long-password"
codes = [f"KESTREL-ROUND-3-{i:05}" for i in range(383)]


class Person:
    def __init__(self):
        self.opener = urllib.request.build_opener(urllib.request.HTTPCookieProcessor(http.cookiejar.CookieJar()))

    def call(self, export, /, **arguments):
        headers = {"content-type": "application/json", "origin": URL, "idempotency-key": str(uuid.uuid4())}
        request = urllib.request.Request(f"{URL}/_calls/{export}", json.dumps(arguments).encode(), headers)
        try:
            return json.load(self.opener.open(request))
        except urllib.error.HTTPError as refusal:
            raise Refused(f"{export}: {refusal.code} {refusal.read()}") from None


class Refused(Exception):
    pass


def wait_for(what, look):
    for _ in range(300):
        try:
            if found := look():
                return found
        except OSError:
            pass
        time.sleep(0.1)
    raise SystemExit(f"gave up waiting for {what}")


def new_scientist(manager, name, log):
    """Joins with the code that the server prints in place of mailing it, and is let in."""
    scientist, email, start = Person(), f"{name}@example.com", len(log.read_text())
    try:
        scientist.call("account/join", name=name, email=email, password=PASSWORD)
    except Refused as refusal:
        assert "code" in str(refusal), refusal
    code = wait_for("a code", lambda: re.search(r"mail: +(\w+-\w+-\w+)", log.read_text()[start:]))[1]
    scientist.call("account/join", name=name, email=email, password=PASSWORD, code=code)
    manager.call("people/let_in", id=next(it["id"] for it in manager.call("people/list") if it["email"] == email))
    return scientist


def fill_a_run(manager, log):
    manager.call("catalog/add", codes=codes, details={"kind": "candidate"})
    manager.call("catalog/add", codes=["REFERENCE"], details={"kind": "reference"})
    starts = datetime.date.today() + datetime.timedelta(days=7)
    manager.call("production/open", capacity=384, plan={"starts": starts.isoformat()})
    order = {"about": {"title": "Screen"}, "choice": {"candidates": codes, "references": ["REFERENCE"]}}
    for scientist in [new_scientist(manager, name, log) for name in ["ann", "bo", "cy"]]:
        for _ in range(400):
            scientist.call("orders/place", order=order)


def lock_it(manager):
    began = time.monotonic()
    assert len(manager.call("runs/orders_in", number=1)) == 1200
    manager.call("production/lock", seen=manager.call("runs/one", number=1)["stamp"])
    print(f"looking and locking took {time.monotonic() - began:.1f} s")

    run = manager.call("runs/one", number=1)
    assert run["stage"] == "locked" and len(run["tubes"]) == 384
    assert all(tube["needed_by"] == list(range(1, 1201)) for tube in run["tubes"])


with tempfile.TemporaryDirectory() as folder:
    log = pathlib.Path(folder, "log")
    settings = {"ADMIN_EMAIL": "admin@example.com", "ADMIN_PASSWORD": PASSWORD, "DATA": f"{folder}/data", "PORT": PORT, "SMTP": "log"}
    server = subprocess.Popen([os.environ["PROGRAM"]], env=os.environ | settings, stdout=log.open("w"), stderr=subprocess.STDOUT)
    try:
        wait_for("the server", lambda: urllib.request.urlopen(f"{URL}/healthz"))
        manager = Person()
        manager.call("account/sign_in", email="admin@example.com", password=PASSWORD)
        fill_a_run(manager, log)
        lock_it(manager)
    finally:
        server.terminate()
        server.wait()
