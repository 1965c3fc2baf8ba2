#!/usr/bin/env python3
"""Tries the built site in Chromium, for what a page test can't do: press a key of another layout,
read the words on a canvas, paste a link over an open page, and have the clipboard refuse."""
import base64
import functools
import http.server
import json
import os
import shutil
import signal
import subprocess
import tempfile
import threading
import time
import zlib

SCORE = "document.querySelector('aside .score strong')?.textContent"
PRINTED_SCORE = "document.querySelector('.report .score strong')?.textContent"


class QuietHandler(http.server.SimpleHTTPRequestHandler):
    def log_message(self, *_):
        pass


class Tab:
    """Speaks the DevTools protocol, which Chromium reads on descriptor 3 and answers on 4."""

    def __init__(self, browser, address):
        self.browser, self.address = browser, address
        self.session, self.last_id, self.unread = {}, 0, b""
        target = self.call("Target.createTarget", url="about:blank")
        self.session = self.call("Target.attachToTarget", flatten=True, **target)
        self.call("Page.enable")

    def call(self, method, **params):
        self.last_id += 1
        request = {"id": self.last_id, "method": method, "params": params, **self.session}
        self.browser.stdin.write(json.dumps(request).encode() + b"\0")
        while True:
            while b"\0" not in self.unread:
                self.unread += self.browser.stdout.read(65536) or exit("Chromium has gone")
            message, self.unread = self.unread.split(b"\0", 1)
            reply = json.loads(message)
            if reply.get("id") == self.last_id:
                assert "result" in reply, reply
                return reply["result"]

    def evaluate(self, code):
        return self.call("Runtime.evaluate", expression=code, returnByValue=True)["result"].get("value")

    def expect(self, code, wanted):
        deadline = time.monotonic() + 20
        while (found := self.evaluate(code)) != wanted:
            assert time.monotonic() < deadline, f"{code} is {found!r}, and not {wanted!r}"
            time.sleep(0.05)

    def load(self, rides):
        """Opens the page on rides that go straight ahead, given the number of moves in each."""
        moves = {job: [{"heading": 0, "is_skidding": False}] * count for job, count in rides.items()}
        saved = json.dumps(json.dumps({"moves": moves}))
        source = f"sessionStorage.clear(); sessionStorage.rides = {saved}"
        self.call("Page.addScriptToEvaluateOnNewDocument", source=source)
        self.call("Page.navigate", url=self.address)
        self.expect("document.querySelector('.welcoming') !== null", True)

    def open_job(self, title):
        self.evaluate(f"document.querySelector('nav [aria-label=\"{title}\"]').click()")
        self.expect("document.querySelector('aside h2').textContent", title)
        self.expect("document.activeElement.id", "board")

    def press(self, key, code):
        for kind in ["keyDown", "keyUp"]:
            self.call("Input.dispatchKeyEvent", type=kind, key=key, code=code)


def open_ride_of_57(tab):
    # This stops within a move of where leading the bicycle to (600, 280) does.
    tab.load({"center_line": 250})
    tab.open_job("Center line")
    tab.expect(SCORE, "57")


# What each layout has in the places of Z, R and F.
LAYOUTS = {
    "Russian": "яка",
    "Russian with Caps Lock": "ЯКА",
    "Greek": "ζρφ",
    "Hebrew": "\u05d6\u05e8\u05db",
    "Arabic": "\u0626\u0642\u0628",
    "Georgian": "ზრფ",
    "Thai": "ผพด",
    "Korean": "ㅋㄱㄹ",
    "Hindi, whose vowels are marks": "\u0946\u0940\u093f",
}


def test_other_scripts_go_by_place(tab):
    for layout, (z, r, f) in LAYOUTS.items():
        print(layout)
        open_ride_of_57(tab)
        for key, code, score in [(z, "KeyZ", "50"), (r, "KeyR", "0"), (z, "KeyZ", "50")]:
            tab.press(key, code)
            tab.expect(SCORE, score)
        tab.press(f, "KeyF")
        tab.expect(PRINTED_SCORE, "50")


def test_latin_letters_go_by_letter(tab):
    open_ride_of_57(tab)
    for key in "yéıș;":
        for code in ["KeyZ", "KeyR", "KeyF"]:
            tab.press(key, code)
    tab.press("z", "KeyY")
    tab.press("f", "KeyY")
    tab.expect(PRINTED_SCORE, "50")


RECORD_CAPTION = """
    const fillText = CanvasRenderingContext2D.prototype.fillText
    CanvasRenderingContext2D.prototype.fillText = function (text, ...place) {
      if (this.canvas.id == "print") (this.canvas.words ??= []).push(text)
      fillText.call(this, text, ...place)
    }
"""
CAPTION = "document.querySelector('#print')?.words?.map(text => text.trim())"


def test_each_caption_has_its_own_job_and_figures(tab):
    cases = [
        ("center_line", "Center line", 425, ["★★★ 92", "100% covered, 36 stray cells"]),
        ("there_and_back", "There and back", 1, ["0", "0% covered, 0 stray cells"]),
        ("long_bend", "The long bend", 1, ["0", "0% covered, 0 stray cells"]),
        ("double_time", "Double time", 150, ["13", "13% covered, 0 stray cells"]),
        # This is as far as leading the bicycle to (280, 280).
        ("top_coat", "Top coat", 103, ["20", "20% covered, 0 stray cells"]),
        ("zebra", "Zebra crossing", 1, ["0", "0% covered, 0 stray cells"]),
        ("roundabouts", "Roundabouts", 1, ["0", "0% covered, 0 stray cells"]),
        ("free_ride", "Free ride", 1, []),
    ]
    tab.load({job: moves for job, _, moves, _ in cases})
    tab.evaluate(RECORD_CAPTION)
    for _, title, _, figures in cases:
        tab.open_job(title)
        tab.press("f", "KeyF")
        tab.expect(CAPTION, [title, "Wet Paint Bicycle", *figures])


def link_to_dashes(name):
    """A white puddle at (160, 280) and 251 moves east, written as link.stet describes."""
    body = bytes([len(name.encode())]) + name.encode() + bytes([1, 1, 0, 20, 35] + [128, 0] * 251)
    return f"#job={base64.urlsafe_b64encode(body).decode().rstrip('=')}{zlib.crc32(body):08x}"


def paste_link_to_dashes(tab, name):
    """Only the fragment changes, so the page isn't loaded again."""
    tab.load({})
    tab.evaluate(f"window.stayed = true; location.hash = {json.dumps(link_to_dashes(name))}")
    tab.expect("document.querySelector('aside h2').textContent", name)
    tab.expect("[window.stayed, location.hash]", [True, ""])


def test_a_made_job_has_its_name_in_the_caption(tab):
    paste_link_to_dashes(tab, "Dashes")
    key = tab.evaluate("'made_' + JSON.parse(localStorage.jobs).jobs[0].number")

    # This is as far as leading the bicycle to (790, 280).
    tab.load({key: 346})
    tab.evaluate(f"{RECORD_CAPTION}; location.hash = {json.dumps(link_to_dashes('Renamed'))}")
    tab.expect(SCORE, "69")
    tab.press("f", "KeyF")
    tab.expect(CAPTION, ["Dashes", "Wet Paint Bicycle", "★ 69", "100% covered, 80 stray cells"])


def test_a_good_link_takes_away_the_notice_of_a_bad_one(tab):
    notice = "document.querySelector('.toasts')?.textContent.includes('damaged') ?? false"
    tab.load({})
    for link, is_damaged in [(link_to_dashes("Dashes")[:-10], True), (link_to_dashes("Dashes"), False)]:
        tab.evaluate(f"location.hash = {json.dumps(link)}")
        tab.expect(notice, is_damaged)


def test_a_link_that_cannot_be_copied_is_shown(tab):
    link = tab.address + link_to_dashes("Dashes")
    selected = "(field => field?.value?.slice(field.selectionStart, field.selectionEnd))(document.activeElement)"
    for clipboard in ["undefined", "{ writeText: () => Promise.reject(new Error('refused')) }"]:
        paste_link_to_dashes(tab, "Dashes")
        tab.evaluate(f"Object.defineProperty(navigator, 'clipboard', {{ value: {clipboard} }})")
        tab.evaluate("document.execCommand = () => false; document.querySelector('.copy-link').click()")
        tab.expect(selected, link)


def main():
    signal.signal(signal.SIGALRM, lambda *_: exit("this took over two minutes"))
    signal.alarm(120)
    names = [os.environ.get("CHROME"), os.environ.get("CHROME_PATH"), "chromium", "google-chrome"]
    program = next(filter(None, map(shutil.which, filter(None, names))), None) or exit("no Chromium")
    handler = functools.partial(QuietHandler, directory=os.environ["SITE"])
    server = http.server.ThreadingHTTPServer(("127.0.0.1", 0), handler)
    threading.Thread(target=server.serve_forever, daemon=True).start()
    with tempfile.TemporaryDirectory(ignore_cleanup_errors=True) as profile:
        flags = ["--headless", "--no-sandbox", "--remote-debugging-pipe", f"--user-data-dir={profile}"]
        command = ["sh", "-c", 'exec "$@" 3<&0 4>&1 >/dev/null 2>&1', "sh", program, *flags]
        with subprocess.Popen(command, bufsize=0, stdin=subprocess.PIPE, stdout=subprocess.PIPE) as browser:
            try:
                tab = Tab(browser, f"http://127.0.0.1:{server.server_port}/")
                for name, test in globals().items():
                    if name.startswith("test_"):
                        print(name)
                        test(tab)
            finally:
                browser.terminate()


main()
