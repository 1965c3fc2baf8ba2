"""Reads the page's pictures and loses them, for the scripts in test/."""
import pathlib
import tempfile
import time

from helpers.chromium import NOTICES, wait_for

# Only a canvas that's drawn by a GPU is lost, and this one is emulated.
GPU = """--enable-gpu --use-gl=angle --use-angle=swiftshader --enable-unsafe-swiftshader --ignore-gpu-blocklist
    --enable-gpu-rasterization --disable-gpu-process-crash-limit""".split()

PIXELS = """[...document.querySelectorAll('canvas')].map(canvas => {
    const pen = new OffscreenCanvas(canvas.width, canvas.height).getContext('2d', { willReadFrequently: true })
    pen.drawImage(canvas, 0, 0)
    return pen.getImageData(0, 0, canvas.width, canvas.height).data
})"""

# A GPU doesn't always smooth an edge in just the same way, which can change a pixel by 7 in 255.
ARE_AS_NOTED = f"""{PIXELS}.every((pixels, at) => {{
    const noted = window.noted?.[at]
    return noted?.length == pixels.length && pixels.every((level, i) => Math.abs(level - noted[i]) < 16)
}})"""


def note_pictures(tab):
    """Waits until every picture on the page has stopped changing."""
    while True:
        tab.evaluate(f"void (window.noted = {PIXELS})")
        time.sleep(0.5)

        # On a busy machine, even that may have passed without a frame.
        tab.evaluate("new Promise(drawn => requestAnimationFrame(() => requestAnimationFrame(drawn)))")
        if tab.evaluate(ARE_AS_NOTED):
            return


def is_pale(tab, x, y):
    """Whether a place on the square is any lighter than the street."""
    return tab.evaluate(f"""(board => {{
        const pen = new OffscreenCanvas(1, 1).getContext('2d'), scale = board.width / 1056
        pen.drawImage(board, -Math.round({x + 48} * scale), -Math.round({y + 48} * scale))
        return Math.max(...pen.getImageData(0, 0, 1, 1).data.slice(0, 3)) > 100
    }})(document.querySelector('#board'))""")


def crash_gpu(tab):
    tab.evaluate("""window.events = []; for (const name of ['contextlost', 'contextrestored'])
        document.addEventListener(name, () => events.push(name), { capture: true, once: true })""")
    tab.browser.call("Browser.crashGpuProcess")


def reset_graphics(tab):
    crash_gpu(tab)
    tab.expect("events.includes('contextrestored')", True)


def save_print(tab):
    """Gives the file, or none if the page says that it couldn't make it."""
    with tempfile.TemporaryDirectory() as folder:
        tab.browser.call("Browser.setDownloadBehavior", behavior="allow", downloadPath=folder)
        file = pathlib.Path(folder, "wet-paint-center-line.png")
        tab.click(".choices button")
        is_refused = f"""{NOTICES}.includes("couldn't make the picture")"""
        wait_for(lambda: file.exists() or tab.evaluate(is_refused), True, "that saving is over")
        return file.read_bytes() if file.exists() else None


# This lists every canvas that's drawn on, whether or not it's on the page.
LIST_CANVASES = """
    const getContext = HTMLCanvasElement.prototype.getContext
    window.canvases = new Set()
    HTMLCanvasElement.prototype.getContext = function (...kind) {
      canvases.add(this)
      return getContext.call(this, ...kind)
    }
"""
LOSE_CANVAS = """(canvas => {
    canvas.dispatchEvent(new Event('contextlost'))
    canvas.getContext('2d').reset()
    canvas.dispatchEvent(new Event('contextrestored'))
})"""


def visit_every_screen(browser):
    tab = browser.open_tab()
    tab.call("Page.addScriptToEvaluateOnNewDocument", source=LIST_CANVASES)

    # With less motion, the welcome opens at the end of the foreman's ride, and stands still.
    tab.call("Emulation.setEmulatedMedia", features=[{"name": "prefers-reduced-motion", "value": "reduce"}])
    puddle = {"paint": "red", "breadth": "small", "x": 160, "y": 280}
    tab.load({"center_line": 250, "workshop": 200}, {"puddles": [puddle]})
    yield tab
    tab.open_job("Workshop")
    yield tab
    tab.click(".bench-title button:last-child")
    yield tab
    tab.open_job("Center line")
    tab.press("f", "KeyF")
    tab.click(".report input")
    yield tab
