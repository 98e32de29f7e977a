"""Drives Chromium, for what a scene can't show. Its tab is signed in as the admin."""
import contextlib, itertools, json, os, pathlib, shutil, subprocess, tempfile, time
from built_server import URL, admin


class Tab:
    def __init__(self, browser):
        self.browser, self.ids, self.session = browser, itertools.count(1), {}
        target = self.send("Target.createTarget", url="about:blank")
        self.session = self.send("Target.attachToTarget", flatten=True, **target)

    def send(self, method, **params):
        request = {"id": next(self.ids), "method": method, "params": params} | self.session
        self.browser.stdin.write(json.dumps(request).encode() + b"\0")
        self.browser.stdin.flush()
        while (reply := self.receive()).get("id") != request["id"]:
            pass
        assert "result" in reply, reply
        return reply["result"]

    def receive(self):
        message = bytearray()
        while (byte := self.browser.stdout.read(1)) != b"\0":
            assert byte, "Chromium has stopped"
            message += byte
        return json.loads(message)

    def evaluate(self, script):
        reply = self.send("Runtime.evaluate", expression=script, returnByValue=True)
        assert "exceptionDetails" not in reply, reply
        return reply["result"].get("value")

    def visit(self, path, until):
        self.send("Page.navigate", url=URL + path)
        for _ in range(600):
            if self.evaluate(f"document.readyState == 'complete' && {until}"):
                return
            time.sleep(0.1)
        raise SystemExit(f"{path} never came to {until}")


@contextlib.contextmanager
def open_tab():
    program = shutil.which("chromium") or shutil.which("chromium-browser") or shutil.which("google-chrome")
    if not program:
        pathlib.Path(os.environ["SKIP_FILE"]).write_text("It needs Chromium.")
        raise SystemExit(0)

    with tempfile.TemporaryDirectory(ignore_cleanup_errors=True) as profile:
        # Its sandbox won't start as root, and it only opens our own page. It talks on descriptors 3 and 4.
        flags = ["--headless", "--no-sandbox", "--remote-debugging-pipe", f"--user-data-dir={profile}"]
        command = ["sh", "-c", 'exec "$@" 3<&0 4>&1 >/dev/null 2>&1', "sh", program, *flags]
        with subprocess.Popen(command, stdin=subprocess.PIPE, stdout=subprocess.PIPE) as browser:
            try:
                tab = Tab(browser)
                for cookie in admin.cookies:
                    tab.send("Network.setCookie", url=URL, name=cookie.name, value=cookie.value, secure=cookie.secure)
                yield tab
            finally:
                browser.terminate()
