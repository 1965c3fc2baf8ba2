"""Drives the built site in Chromium, for the scripts in test/."""
import base64
import contextlib
import functools
import http.server
import json
import os
import re
import shutil
import signal
import subprocess
import tempfile
import threading
import time
import zlib

TITLE = "document.querySelector('aside h2')?.textContent"
SCORE = "document.querySelector('aside .score strong')?.textContent"
PRINTED_SCORE = "document.querySelector('.report .score strong')?.textContent"
NOTICES = "[...document.querySelectorAll('.toast')].map(it => it.textContent.replace('×', '')).join()"


class QuietHandler(http.server.SimpleHTTPRequestHandler):
    def log_message(self, *_):
        pass


def wait_for(find, wanted, what):
    deadline = time.monotonic() + 30
    while (found := find()) != wanted:
        assert time.monotonic() < deadline, f"{what} is {found!r}, and not {wanted!r}"
        time.sleep(0.05)


class Navigated(Exception):
    """A question was put to a page just as the next one took its place."""


class Browser:
    """Speaks the DevTools protocol, which Chromium reads on descriptor 3 and answers on 4."""

    def __init__(self, process, address):
        self.process, self.address = process, address
        self.last_id, self.unread = 0, b""

    def send(self, method, session={}, **params):
        self.last_id += 1
        request = {"id": self.last_id, "method": method, "params": params, **session}
        self.process.stdin.write(json.dumps(request).encode() + b"\0")
        self.process.stdin.flush()

    def call(self, method, session={}, **params):
        self.send(method, session, **params)
        while True:
            while b"\0" not in self.unread:
                self.unread += self.process.stdout.read1(1 << 20) or exit("Chromium has gone")
            message, self.unread = self.unread.split(b"\0", 1)
            reply = json.loads(message)
            if reply.get("id") == self.last_id:
                if re.search("navigated|context", reply.get("error", {}).get("message", "")):
                    raise Navigated(reply)
                assert "result" in reply, reply
                return reply["result"]

    def open_tab(self):
        return Tab(self, self.call("Target.createTarget", url="about:blank"))

    def open_at_once(self, links):
        """Opens them in background tabs, as "Open all" does with a folder of bookmarks."""
        targets = [self.call("Target.createTarget", url=self.address + link, background=True) for link in links]
        return [Tab(self, target) for target in targets]


class Tab:
    def __init__(self, browser, target):
        self.browser = browser
        self.session = browser.call("Target.attachToTarget", flatten=True, **target)
        self.call("Page.enable")

    def call(self, method, **params):
        return self.browser.call(method, self.session, **params)

    def evaluate(self, code):
        reply = self.call("Runtime.evaluate", expression=code, returnByValue=True, awaitPromise=True)
        return reply["result"].get("value")

    def expect(self, code, wanted):
        def find():
            try:
                return self.evaluate(code)
            except Navigated as interruption:
                return interruption

        wait_for(find, wanted, code)

    def load(self, rides, layout=None):
        """Opens the page on rides that go straight ahead, given the number of moves in each."""
        moves = {job: [{"heading": 0, "is_skidding": False}] * count for job, count in rides.items()}
        saved = json.dumps(json.dumps({"moves": moves}, separators=",:"))
        source = f"sessionStorage.clear(); sessionStorage.rides = {saved}"
        if layout:
            source += f"; sessionStorage.layout = '{json.dumps(layout)}'"
        script = self.call("Page.addScriptToEvaluateOnNewDocument", source=source)
        self.evaluate("window.isOld = true")
        self.call("Page.navigate", url=self.browser.address)
        self.expect("!window.isOld && document.querySelector('.welcoming') !== null", True)
        self.call("Page.removeScriptToEvaluateOnNewDocument", **script)

    def load_ride_of_57(self):
        """This stops within a move of where leading the bicycle to (600, 280) on Center line does."""
        self.load({"center_line": 250})
        self.open_job("Center line")
        self.expect(SCORE, "57")

    def paste_link_to_dashes(self, name):
        """Only the fragment changes, so the page isn't loaded again."""
        self.load({})
        self.evaluate(f"window.stayed = true; location.hash = {json.dumps(link_to(name))}")
        self.expect(TITLE, name)
        self.expect("[window.stayed, location.hash]", [True, ""])

    def open_job(self, title):
        self.evaluate(f"document.querySelector('nav [aria-label=\"{title}\"]').click()")
        self.expect(TITLE, title)
        self.expect("document.activeElement.id", "board")

    def press(self, key, code):
        for kind in ["keyDown", "keyUp"]:
            self.call("Input.dispatchKeyEvent", type=kind, key=key, code=code)

    def click(self, selector):
        self.expect(f"document.querySelector({json.dumps(selector)}) !== null", True)
        self.evaluate(f"document.querySelector({json.dumps(selector)}).click()")

    def reload(self):
        self.evaluate("window.isOld = true")
        self.call("Page.reload")
        self.expect("!window.isOld && document.querySelector('aside h2') !== null", True)

    @contextlib.contextmanager
    def mouse_held(self, x, y, button="left"):
        """Holds a button down at a place on the square."""
        self.call("Page.bringToFront")
        box = self.evaluate("document.querySelector('#board').getBoundingClientRect().toJSON()")
        scale = box["width"] / 1056
        mouse = {"x": box["x"] + (x + 48) * scale, "y": box["y"] + (y + 48) * scale, "button": button}
        self.call("Input.dispatchMouseEvent", type="mousePressed", **mouse)
        yield
        self.call("Input.dispatchMouseEvent", type="mouseReleased", **mouse)

    def lead_to(self, x, y, score):
        """Holds the mouse at a place on the square until the ride has that score."""
        with self.mouse_held(x, y):
            self.expect(SCORE, score)


def link_to(name, puddles=((1, 160, 280),), moves=251):
    """Small puddles, each a paint and a place, and a ride east, written as link.stet describes."""
    layout = [byte for paint, x, y in puddles for byte in [paint, 0, x // 8, y // 8]]
    body = bytes([len(name.encode()), *name.encode(), len(puddles), *layout] + [128, 0] * moves)
    return f"#job={base64.urlsafe_b64encode(body).decode().rstrip('=')}{zlib.crc32(body):08x}"


@functools.cache
def site_address():
    handler = functools.partial(QuietHandler, directory=os.environ["SITE"])
    server = http.server.ThreadingHTTPServer(("127.0.0.1", 0), handler)
    threading.Thread(target=server.serve_forever, daemon=True).start()
    return f"http://127.0.0.1:{server.server_port}/"


@contextlib.contextmanager
def fresh_browser(*more_flags):
    names = [os.environ.get("CHROME"), os.environ.get("CHROME_PATH"), "chromium", "google-chrome"]
    program = next(filter(None, map(shutil.which, filter(None, names))), None) or exit("no Chromium")
    with tempfile.TemporaryDirectory(ignore_cleanup_errors=True) as profile:
        flags = ["--headless", "--no-sandbox", "--remote-debugging-pipe", "--window-size=1280,900"]
        flags += [f"--user-data-dir={profile}", *more_flags]
        command = ["sh", "-c", 'exec "$@" 3<&0 4>&1 >/dev/null 2>&1', "sh", program, *flags]
        with subprocess.Popen(command, stdin=subprocess.PIPE, stdout=subprocess.PIPE) as process:
            try:
                yield Browser(process, site_address())
            finally:
                process.terminate()


def repeated(times):
    """Has `run` try a test this many times, each in a fresh browser."""

    def mark(test):
        test.times = times
        return test

    return mark


def run(script, *flags):
    """Gives each of a script's tests a fresh browser, and five minutes, to allow for a busy machine."""
    signal.signal(signal.SIGALRM, lambda *_: exit("a test took over five minutes"))
    for name, test in script.items():
        if name.startswith("test_"):
            print(name, flush=True)
            signal.alarm(300)
            for _ in range(getattr(test, "times", 1)):
                with fresh_browser(*flags) as browser:
                    test(browser)
