"""Drives the built site in Chromium, for what a page test can't ask of the browser.

To run one script by itself: stet build && SITE=site/tmp/site test/NAME.py
"""
import contextlib
import functools
import http.server
import json
import os
import shutil
import subprocess
import tempfile
import threading
import time


class Tab:
    def __init__(self, commands, replies):
        self.commands, self.replies = commands, replies
        self.count, self.unread, self.session = 0, b"", None
        target = self.call("Target.createTarget", url="about:blank")["targetId"]
        self.session = self.call("Target.attachToTarget", targetId=target, flatten=True)["sessionId"]

    def call(self, method, **params):
        """Makes a call of the DevTools protocol."""
        self.count += 1
        message = {"id": self.count, "method": method, "params": params}
        if self.session and not method.startswith("Browser."):
            message["sessionId"] = self.session
        os.write(self.commands, json.dumps(message).encode() + b"\0")
        while True:
            while b"\0" not in self.unread:
                more = os.read(self.replies, 1 << 20)
                assert more, "Chromium has gone"
                self.unread += more
            text, self.unread = self.unread.split(b"\0", 1)
            reply = json.loads(text)
            if reply.get("id") == self.count:
                assert "error" not in reply, reply
                return reply["result"]

    def run(self, script):
        answer = self.call("Runtime.evaluate", expression=script, awaitPromise=True, returnByValue=True)
        assert "exceptionDetails" not in answer, answer
        return answer["result"].get("value")

    def wait_until(self, script):
        deadline = time.monotonic() + 60
        while not self.run(script):
            assert time.monotonic() < deadline, f"this never came true: {script}"
            time.sleep(0.1)

    def settle(self):
        """Waits until the page has drawn its latest state, and any transitions are over."""
        self.run("""(async () => {
            for (let frame = 0; frame < 3; frame++) await new Promise(requestAnimationFrame)
            await Promise.allSettled(document.getAnimations().map(animation => animation.finished))
        })()""")

    def point_at(self, x, y):
        self.call("Input.dispatchMouseEvent", type="mouseMoved", x=x, y=y)
        self.settle()

    def click_at(self, x, y):
        """Clicks, and then takes the mouse away."""
        for kind in ["mouseMoved", "mousePressed", "mouseReleased"]:
            self.call("Input.dispatchMouseEvent", type=kind, x=x, y=y, button="left", clickCount=1)
        self.point_at(0, 0)

    def middle_of(self, element):
        return self.run(f"""{{
            {element}.scrollIntoView({{block: "nearest"}})
            const box = {element}.getBoundingClientRect();
            [box.x + box.width / 2, box.y + box.height / 2]
        }}""")

    def click(self, label):
        self.click_at(*self.middle_of(button(label)))


def button(label):
    """An expression for the button that has this label."""
    return f"""[...document.querySelectorAll("button, [role=tab]")]
        .find(it => (it.ariaLabel ?? it.textContent).trim().endsWith({json.dumps(label)}))"""


class QuietHandler(http.server.SimpleHTTPRequestHandler):
    def log_message(self, *_):
        pass


@contextlib.contextmanager
def open_page(width=1280, height=800, pixel_ratio=1):
    """Gives a paused tab, in a browser with nothing stored."""
    handler = functools.partial(QuietHandler, directory=os.environ["SITE"])
    server = http.server.ThreadingHTTPServer(("127.0.0.1", 0), handler)
    threading.Thread(target=server.serve_forever, daemon=True).start()
    program = os.environ.get("CHROME_PATH") or shutil.which("chromium")
    assert program, "this needs Chromium, on the PATH or in CHROME_PATH"

    # Otherwise a round corner's pixels depend on how much of it was last redrawn.
    flags = ["--disable-partial-raster"]
    if os.environ.get("STET_NO_BROWSER_SANDBOX") == "1":
        flags.append("--no-sandbox")
    with tempfile.TemporaryDirectory(ignore_cleanup_errors=True) as profile:
        # It reads commands from file descriptor 3, and replies on 4.
        browser = subprocess.Popen(
            ["sh", "-c", 'exec "$@" 3<&0 4>&1 </dev/null >/dev/null 2>&1', "sh", program, "--headless",
             "--remote-debugging-pipe", "--disable-background-networking", f"--user-data-dir={profile}", *flags],
            stdin=subprocess.PIPE, stdout=subprocess.PIPE)
        try:
            tab = Tab(browser.stdin.fileno(), browser.stdout.fileno())
            tab.call("Emulation.setDeviceMetricsOverride",
                     width=width, height=height, deviceScaleFactor=pixel_ratio, mobile=False)
            tab.call("Page.navigate", url=f"http://127.0.0.1:{server.server_port}/")
            tab.wait_until("document.querySelector('#map') != null")
            tab.click("Pause")
            yield tab
        finally:
            browser.terminate()
            browser.wait()
            server.shutdown()
