"""Opens the built site in Chromium, for what Stet's page tests can't set up."""
import contextlib
import functools
import http.server
import json
import os
import shutil
import subprocess
import sys
import tempfile
import threading
import time


class SiteFiles(http.server.SimpleHTTPRequestHandler):
    def log_message(self, *_):
        pass


def find_chromium():
    names = [os.environ.get("CHROME_PATH"), os.environ.get("CHROME"), "chromium", "google-chrome"]
    for name in names:
        if name and shutil.which(name):
            return name
    sys.exit("This test needs Chromium, on PATH or in CHROME_PATH.")


@contextlib.contextmanager
def open_page(width, height, touch=False):
    """Gives a Page that has nothing saved. The server and the browser end with the block."""
    files = functools.partial(SiteFiles, directory=os.environ["SITE"])
    with http.server.ThreadingHTTPServer(("127.0.0.1", 0), files) as server:
        threading.Thread(target=server.serve_forever, daemon=True).start()
        with tempfile.TemporaryDirectory(ignore_cleanup_errors=True) as profile:
            flags = ["--headless", "--remote-debugging-pipe", f"--user-data-dir={profile}"]
            if os.geteuid() == 0:
                flags.append("--no-sandbox")

            # Chromium takes commands on descriptor 3 and answers on 4, and quits once 3 is closed.
            command = ["sh", "-c", 'exec "$@" 3<&0 4>&1 >/dev/null 2>&1', "sh", find_chromium()]
            pipe = subprocess.PIPE
            with subprocess.Popen(command + flags, stdin=pipe, stdout=pipe) as browser:
                yield Page(browser, f"http://127.0.0.1:{server.server_port}/", width, height, touch)


class Page:
    def __init__(self, browser, address, width, height, touch):
        self.browser, self.session, self.calls, self.unread = browser, {}, 0, b""
        tab = self.call("Target.createTarget", url="about:blank")
        self.session = self.call("Target.attachToTarget", flatten=True, **tab)
        size = {"width": width, "height": height, "deviceScaleFactor": 2}
        self.call("Emulation.setDeviceMetricsOverride", mobile=touch, **size)
        self.call("Emulation.setTouchEmulationEnabled", enabled=touch, maxTouchPoints=5)
        self.call("Page.navigate", url=address)
        self.wait_for("document.querySelector('.keyboard') !== null")

    def call(self, method, **params):
        self.calls += 1
        request = {"id": self.calls, "method": method, "params": params, **self.session}
        self.browser.stdin.write(json.dumps(request).encode() + b"\0")
        self.browser.stdin.flush()
        while True:
            while b"\0" not in self.unread:
                self.unread += self.browser.stdout.read1() or sys.exit("Chromium has quit.")
            message, self.unread = self.unread.split(b"\0", 1)
            reply = json.loads(message)
            if reply.get("id") == self.calls:
                assert "error" not in reply, reply
                return reply["result"]

    def run(self, script):
        reply = self.call("Runtime.evaluate", expression=script, returnByValue=True, awaitPromise=True)
        assert "exceptionDetails" not in reply, reply
        return reply["result"].get("value")

    def wait_for(self, condition):
        deadline = time.monotonic() + 30
        while not self.run(condition):
            assert time.monotonic() < deadline, f"This never came true: {condition}"
            time.sleep(0.05)

    def middle_of(self, label):
        """Where the button with this label is, as {"x": ..., "y": ...}."""
        return self.run(f"""{{
            const box = [...document.querySelectorAll("button")]
                .find(it => (it.ariaLabel ?? it.textContent) === {json.dumps(label)})
                .getBoundingClientRect();
            ({{ x: box.x + box.width / 2, y: box.y + box.height / 2 }})
        }}""")

    def click(self, label):
        place = self.middle_of(label)
        for half in ["mousePressed", "mouseReleased"]:
            self.call("Input.dispatchMouseEvent", type=half, button="left", clickCount=1, **place)
        self.call("Input.dispatchMouseEvent", type="mouseMoved", x=0, y=0)

    def press(self, *keys):
        for key in keys:
            text = "\r" if key == "Enter" else ""
            self.call("Input.dispatchKeyEvent", type="keyDown", key=key, text=text)
            self.call("Input.dispatchKeyEvent", type="keyUp", key=key)
