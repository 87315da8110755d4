"""Plays the built site in a real Chromium, for what Stet's page tests can't do to a browser."""
import contextlib
import fcntl
import functools
import http.server
import json
import os
import shutil
import signal
import subprocess
import sys
import tempfile
import threading
import time
from pathlib import Path

PROGRAM = os.environ.get("CHROME") or os.environ.get("CHROME_PATH") or shutil.which("chromium")


class QuietHandler(http.server.SimpleHTTPRequestHandler):
    def log_message(self, *_):
        pass


@contextlib.contextmanager
def open_browser():
    """Serves the site, and opens it in a browser that has never seen it."""
    if not PROGRAM:
        Path(os.environ["SKIP_FILE"]).write_text("Chromium wasn't found.")
        sys.exit(0)

    handler = functools.partial(QuietHandler, directory=os.environ["SITE"])
    with http.server.ThreadingHTTPServer(("127.0.0.1", 0), handler) as server:
        threading.Thread(target=server.serve_forever, daemon=True).start()
        with tempfile.TemporaryDirectory(ignore_cleanup_errors=True) as profile:
            browser = Browser(profile, f"http://127.0.0.1:{server.server_port}/")
            try:
                browser.launch()
                browser.click("button", "Let’s play")
                yield browser
            finally:
                browser.kill()
                server.shutdown()


class Browser:
    def __init__(self, profile, address):
        self.profile, self.address = profile, address

    def launch(self, first_script=""):
        """Starts the browser and opens the page, which runs `first_script` before its own."""
        # Chromium reads commands from descriptor 3, and writes its replies to 4.
        (its_input, commands), (replies, its_output) = os.pipe(), os.pipe()
        ends = [fcntl.fcntl(end, fcntl.F_DUPFD, 5) for end in (its_input, its_output)]
        flags = ["--headless", "--remote-debugging-pipe", f"--user-data-dir={self.profile}"]
        if os.geteuid() == 0:
            flags.append("--no-sandbox")  # Its sandbox doesn't run as root.
        self.process = subprocess.Popen(
            ["bash", "-c", f'exec "$@" 3<&{ends[0]} 4>&{ends[1]}', "-", PROGRAM, *flags],
            pass_fds=ends,
            stderr=subprocess.DEVNULL,
            start_new_session=True,
        )
        for end in [its_input, its_output, *ends]:
            os.close(end)

        self.commands, self.replies = open(commands, "wb"), open(replies, "rb", buffering=0)
        self.unread, self.session = b"", {}
        tab = self.send("Target.createTarget", url="about:blank")
        self.session = self.send("Target.attachToTarget", **tab, flatten=True)
        self.resize(1280, 800)
        self.send("Page.enable")
        added = self.send("Page.addScriptToEvaluateOnNewDocument", source=first_script)
        self.visit()
        self.send("Page.removeScriptToEvaluateOnNewDocument", **added)

    def kill(self):
        """Ends all of this browser's processes at once, with no chance to write anything."""
        os.killpg(self.process.pid, signal.SIGKILL)
        self.process.wait()

    def send(self, method, **params):
        command = {"id": 1, "method": method, "params": params, **self.session}
        self.commands.write(json.dumps(command).encode() + b"\0")
        self.commands.flush()
        while True:
            while b"\0" not in self.unread:
                more = self.replies.read(1 << 20)
                assert more, "Chromium has gone"
                self.unread += more
            text, self.unread = self.unread.split(b"\0", 1)
            reply = json.loads(text)
            if "id" in reply:
                assert "error" not in reply, reply
                return reply["result"]

    def evaluate(self, code):
        reply = self.send("Runtime.evaluate", expression=code, returnByValue=True, awaitPromise=True)
        assert "exceptionDetails" not in reply, reply
        return reply["result"].get("value")

    def wait_for(self, code):
        deadline = time.monotonic() + 20
        while not self.evaluate(f"Boolean({code})"):
            assert time.monotonic() < deadline, f"this never came true: {code}"
            time.sleep(0.02)

    def visit(self):
        self.send("Page.navigate", url=self.address)
        self.wait_for("document.querySelector('main')")

    def resize(self, width, height):
        size = {"width": width, "height": height, "deviceScaleFactor": 1, "mobile": False}
        self.send("Emulation.setDeviceMetricsOverride", **size)

    def shown(self, selector):
        """The texts of all that a selector matches, with a bar between them."""
        return " | ".join(self.evaluate(f"{matches(selector)}.map(it => it.textContent.trim())"))

    def click(self, selector, text=""):
        target = f"{matches(selector)}.find(it => it.textContent.includes({json.dumps(text)}))"
        self.wait_for(target)
        self.evaluate(f"{target}.click(); new Promise(requestAnimationFrame)")

    def type(self, selector, text):
        self.evaluate(f"{matches(selector)}[0].focus(); document.activeElement.select()")
        self.send("Input.insertText", text=text)

    def start_night(self, number):
        self.click("button", "New night")
        self.type("dialog input", str(number))
        self.click("dialog button", "Start")

    def buy(self, country, count):
        self.click(f"#row-{country} button")
        self.type("[aria-label=Tickets]", str(count))
        self.click("#deal")

    def hear_rounds(self, count):
        for _ in range(count):
            self.click("#call")
            self.click("button", "Skip")


def matches(selector):
    return f"[...document.querySelectorAll({json.dumps(selector)})]"
