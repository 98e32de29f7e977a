"""Starts the built server and calls it, for the scripts in test/ and slow/."""
import contextlib, http.cookiejar, json, os, subprocess, time, urllib.error, urllib.request, uuid

# The gate gives each script a free port. A script in slow/ is run by hand, and may have none.
PORT = os.environ.get("PORT", "8090")
URL = f"http://127.0.0.1:{PORT}"
PASSWORD = "a-long-password"

slowest = {}  # The seconds that each export's slowest call took.


class Refused(Exception):
    pass


class Client:
    """One person, with their own cookies."""

    def __init__(self):
        self.cookies = http.cookiejar.CookieJar()
        self.opener = urllib.request.build_opener(urllib.request.HTTPCookieProcessor(self.cookies))

    def get(self, path):
        return self.opener.open(URL + path).read().decode()

    def call(self, export, /, **arguments):
        headers = {"content-type": "application/json", "origin": URL, "idempotency-key": str(uuid.uuid4())}
        request = urllib.request.Request(f"{URL}/_calls/{export}", json.dumps(arguments).encode(), headers)
        began = time.monotonic()
        try:
            reply = json.load(self.opener.open(request))
        except urllib.error.HTTPError as refusal:
            raise Refused(f"{export}: {refusal.code} {refusal.read()}") from None
        slowest[export] = max(slowest.get(export, 0), time.monotonic() - began)
        return reply


admin = Client()
call = admin.call


def wait_for(what, look):
    for _ in range(300):
        try:
            if found := look():
                return found
        except OSError:
            pass
        time.sleep(0.1)
    raise SystemExit(f"gave up waiting for {what}")


@contextlib.contextmanager
def serving(data, log=subprocess.DEVNULL):
    """Runs the server on this folder of data, with `admin` signed in. It prints its mail to `log`."""
    settings = {"ADMIN_EMAIL": "admin@example.com", "ADMIN_PASSWORD": PASSWORD, "DATA": data, "PORT": PORT, "SMTP": "log"}
    server = subprocess.Popen([os.environ["PROGRAM"]], env=os.environ | settings, stdout=log, stderr=log)
    try:
        wait_for("the server", lambda: urllib.request.urlopen(f"{URL}/healthz"))
        call("account/sign_in", email="admin@example.com", password=PASSWORD)
        yield
    finally:
        server.terminate()
        server.wait()
