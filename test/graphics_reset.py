#!/usr/bin/env python3
"""Restarts Chromium's GPU process, as a graphics driver's reset does, which a page test can't."""
import pathlib
import tempfile
import time

from chromium import NOTICES, PRINTED_SCORE, run, wait_for

# Only a canvas that's drawn by a GPU is lost, and this one is emulated.
GPU = """--enable-gpu --use-gl=angle --use-angle=swiftshader --enable-unsafe-swiftshader --ignore-gpu-blocklist
    --enable-gpu-rasterization --disable-gpu-process-crash-limit""".split()

# A checksum of each picture on the page, by its id.
PICTURES = """Promise.all([...document.querySelectorAll('canvas')].map(async canvas => {
    const sum = await crypto.subtle.digest('SHA-1', new TextEncoder().encode(canvas.toDataURL()))
    return [canvas.id, new Uint32Array(sum).join()]
})).then(Object.fromEntries)"""


def pictures(tab):
    """Waits until they've stopped changing."""
    last = None
    while (found := tab.evaluate(PICTURES)) != last:
        last = found
        time.sleep(0.5)
    return found


def is_pale(tab, x, y):
    """Whether a place on the square is any lighter than the street."""
    return tab.evaluate(f"""(board => {{
        const pen = new OffscreenCanvas(1, 1).getContext('2d'), scale = board.width / 1056
        pen.drawImage(board, -Math.round({x + 48} * scale), -Math.round({y + 48} * scale))
        return Math.max(...pen.getImageData(0, 0, 1, 1).data.slice(0, 3)) > 100
    }})(document.querySelector('#board'))""")


def crash_gpu(tab):
    tab.evaluate("""window.events = []; for (const name of ['contextlost', 'contextrestored'])
        document.addEventListener(name, () => events.push(name), { capture: true, once: true })""")
    tab.browser.call("Browser.crashGpuProcess")


def reset_graphics(tab):
    crash_gpu(tab)
    tab.expect("events.includes('contextrestored')", True)


def open_ride_of_57(browser):
    tab = browser.open_tab()
    tab.load({"center_line": 250})
    tab.open_job("Center line")
    return tab


def save_print(tab):
    """Gives the file, or none if the page says that it couldn't make it."""
    with tempfile.TemporaryDirectory() as folder:
        tab.browser.call("Browser.setDownloadBehavior", behavior="allow", downloadPath=folder)
        file = pathlib.Path(folder, "wet-paint-center-line.png")
        tab.click(".choices button")
        is_refused = f"""{NOTICES}.includes("couldn't make the picture")"""
        wait_for(lambda: file.exists() or tab.evaluate(is_refused), True, "that saving is over")
        return file.read_bytes() if file.exists() else None


def test_the_square_comes_back_and_can_be_ridden_on(browser):
    tab = open_ride_of_57(browser)
    before = pictures(tab)
    reset_graphics(tab)
    tab.expect(PICTURES, before)

    tab.lead_to(790, 280, score="85")
    tab.call("Input.dispatchMouseEvent", type="mouseMoved", x=0, y=0)
    pictures(tab)

    # The two new dashes are on their guides, and no bicycle is left between the dashes.
    assert [is_pale(tab, x, 282) for x in [640, 736]] == [True, True]
    assert [is_pale(tab, x, 282) for x in [592, 688]] == [False, False]


def test_the_print_comes_back_and_is_saved_as_before(browser):
    tab = open_ride_of_57(browser)
    tab.press("f", "KeyF")
    before, file = pictures(tab), save_print(tab)
    reset_graphics(tab)
    tab.expect(PICTURES, before)
    tab.expect(PRINTED_SCORE, "57")
    assert file and save_print(tab) == file


# This lists every canvas that's drawn on, whether or not it's on the page.
LIST_CANVASES = """
    const getContext = HTMLCanvasElement.prototype.getContext
    window.canvases = new Set()
    HTMLCanvasElement.prototype.getContext = function (...kind) {
      canvases.add(this)
      return getContext.call(this, ...kind)
    }
"""
LOSE_CANVAS = """(canvas => {
    canvas.dispatchEvent(new Event('contextlost'))
    canvas.getContext('2d').reset()
    canvas.dispatchEvent(new Event('contextrestored'))
})"""


def visit_every_screen(browser):
    tab = browser.open_tab()
    tab.call("Page.addScriptToEvaluateOnNewDocument", source=LIST_CANVASES)

    # With less motion, the welcome opens at the end of the foreman's ride, and stands still.
    tab.call("Emulation.setEmulatedMedia", features=[{"name": "prefers-reduced-motion", "value": "reduce"}])
    puddle = {"paint": "red", "breadth": "small", "x": 160, "y": 280}
    tab.load({"center_line": 250, "workshop": 200}, {"puddles": [puddle]})
    yield tab
    tab.open_job("Workshop")
    yield tab
    tab.click(".bench-title button:last-child")
    yield tab
    tab.open_job("Center line")
    tab.press("f", "KeyF")
    tab.click(".report input")
    yield tab


def test_every_picture_on_every_screen_comes_back(browser):
    for tab in visit_every_screen(browser):
        before = pictures(tab)
        reset_graphics(tab)
        tab.expect(PICTURES, before)


def test_any_one_canvas_can_be_lost_by_itself(browser):
    for tab in visit_every_screen(browser):
        before = pictures(tab)
        for at in range(tab.evaluate("canvases.size")):
            tab.evaluate(f"{LOSE_CANVAS}([...canvases][{at}])")

            # A mouse that passes over a ride has the square drawn again, from what's kept off the page.
            for x, y in [(400, 400), (0, 0)]:
                tab.call("Input.dispatchMouseEvent", type="mouseMoved", x=x, y=y)
                tab.evaluate("new Promise(requestAnimationFrame)")
            tab.expect(PICTURES, before)


def test_a_tab_that_was_hidden_during_the_reset_comes_back(browser):
    tab = open_ride_of_57(browser)
    before = pictures(tab)
    browser.open_tab().call("Page.bringToFront")
    tab.expect("document.hidden", True)
    crash_gpu(tab)
    time.sleep(1)
    tab.call("Page.bringToFront")
    tab.expect("events.includes('contextrestored')", True)
    tab.expect(PICTURES, before)


def test_whenever_the_print_is_saved_it_is_whole_or_refused(browser):
    tab = open_ride_of_57(browser)
    tab.press("f", "KeyF")
    before, file = pictures(tab), save_print(tab)
    for delay in [0, 0.1, 0.4, 0.8]:
        crash_gpu(tab)
        time.sleep(delay)
        assert save_print(tab) in [file, None]
        tab.expect("events.includes('contextrestored')", True)
        tab.expect(PICTURES, before)
        tab.evaluate("document.querySelector('.toast button')?.click()")
        tab.expect(NOTICES, "")

    # Here the page is never told.
    tab.evaluate("document.querySelector('#print').getContext('2d').reset()")
    assert save_print(tab) in [file, None]


run(globals(), *GPU)
