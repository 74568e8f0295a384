"""Runs a file of checks on the built site in Chromium, with rig.js as its clock and its speaker.

These cover what a page test can't reach: Web Audio's output, late events and the window's focus.
Each file in test/checks has a script in test/ that names it, and may use the helpers in player.js.
"""
import functools
import http.server
import json
import os
import shutil
import signal
import subprocess
import sys
import tempfile
import threading
from pathlib import Path

TIME_LIMIT_SECONDS = 300


class QuietHandler(http.server.SimpleHTTPRequestHandler):
    def log_message(self, *_):
        pass


class Chromium:
    """Speaks the DevTools protocol, which Chromium reads from descriptor 3 and writes to 4."""

    def __init__(self, profile):
        program = os.getenv("CHROME_PATH") or shutil.which("chromium") or "google-chrome"
        flags = ["--headless", "--remote-debugging-pipe", "--disable-background-networking"]
        if os.geteuid() == 0:
            flags.append("--no-sandbox")  # Root can't have Chromium's sandbox.
        self.process = subprocess.Popen(
            ["sh", "-c", 'exec "$@" 3<&0 4>&1 </dev/null >/dev/null 2>&1', "sh"]
            + [program, f"--user-data-dir={profile}", *flags],
            stdin=subprocess.PIPE,
            stdout=subprocess.PIPE,
        )
        self.last_id = 0

    def receive(self):
        message = bytearray()
        while (byte := self.process.stdout.read(1)) != b"\0":
            if not byte:
                sys.exit("Chromium didn't start, or has stopped")
            message += byte
        return json.loads(message)

    def call(self, method, session=None, **params):
        self.last_id += 1
        request = {"id": self.last_id, "method": method, "params": params}
        if session:
            request["sessionId"] = session
        self.process.stdin.write(json.dumps(request).encode() + b"\0")
        self.process.stdin.flush()
        while (reply := self.receive()).get("id") != self.last_id:
            pass
        if "error" in reply:
            sys.exit(f"{method}: {reply['error']}")
        return reply["result"]

    def evaluate(self, address, prelude, expression, size=None):
        """Opens a tab in which `prelude` runs before the page does, and awaits the expression."""
        target = self.call("Target.createTarget", url="about:blank")["targetId"]
        session = self.call("Target.attachToTarget", targetId=target, flatten=True)["sessionId"]
        self.call("Page.enable", session)
        if size:
            metrics = {**size, "deviceScaleFactor": 1, "mobile": False}
            self.call("Emulation.setDeviceMetricsOverride", session, **metrics)
        self.call("Page.addScriptToEvaluateOnNewDocument", session, source=prelude)
        self.call("Page.navigate", session, url=address)
        reply = self.call(
            "Runtime.evaluate", session, expression=expression, awaitPromise=True, returnByValue=True
        )
        self.call("Target.closeTarget", targetId=target)
        if "exceptionDetails" in reply:
            raise AssertionError(reply["exceptionDetails"]["exception"]["description"])
        return reply["result"].get("value")

    def close(self):
        self.process.terminate()
        self.process.wait()


def count_failures(browser, site):
    rig = Path(__file__).parent
    prelude = "".join(path.read_text() for path in [rig / "rig.js", rig / "player.js", Path(sys.argv[1])])
    checks = browser.evaluate(site, prelude, "awaitPage().then(() => checks)")
    assert checks, "there are no checks"
    failures = 0
    for number, check in enumerate(checks):
        try:
            browser.evaluate(site + check["query"], prelude, f"runCheck({number})", check.get("size"))
            print(f"ok: {check['title']}")
        except AssertionError as error:
            print(f"FAILED: {check['title']}\n  {error}")
            failures += 1
    return failures


def main():
    signal.signal(signal.SIGALRM, lambda *_: sys.exit("the checks ran out of time"))
    signal.alarm(TIME_LIMIT_SECONDS)
    handler = functools.partial(QuietHandler, directory=os.environ["SITE"])
    server = http.server.ThreadingHTTPServer(("127.0.0.1", 0), handler)
    threading.Thread(target=server.serve_forever, daemon=True).start()
    with tempfile.TemporaryDirectory(ignore_cleanup_errors=True) as profile:
        browser = Chromium(profile)
        try:
            return 1 if count_failures(browser, f"http://127.0.0.1:{server.server_port}/") else 0
        finally:
            browser.close()


sys.exit(main())
