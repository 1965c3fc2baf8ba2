#!/usr/bin/env python3
"""Loses canvases one at a time, and while the print is being saved."""
import time

from chromium import NOTICES, fresh_browser, run
from graphics import ARE_AS_NOTED, GPU, LOSE_CANVAS, crash_gpu, note_pictures, open_ride_of_57
from graphics import save_print, visit_every_screen


def test_any_one_canvas_can_be_lost_by_itself(_):
    # These losses are only acted out, so they need no GPU, which is slow to emulate.
    with fresh_browser() as browser:
        for tab in visit_every_screen(browser):
            note_pictures(tab)
            for at in range(tab.evaluate("canvases.size")):
                tab.evaluate(f"{LOSE_CANVAS}([...canvases][{at}])")

                # A mouse that passes over a ride has the square drawn again, from what's kept off the page.
                for x, y in [(400, 400), (0, 0)]:
                    tab.call("Input.dispatchMouseEvent", type="mouseMoved", x=x, y=y)
                    tab.evaluate("new Promise(requestAnimationFrame)")
                tab.expect(ARE_AS_NOTED, True)


def test_whenever_the_print_is_saved_it_is_whole_or_refused(browser):
    tab = open_ride_of_57(browser)
    tab.press("f", "KeyF")
    note_pictures(tab)
    file = save_print(tab)
    for delay in [0, 0.1, 0.4, 0.8]:
        crash_gpu(tab)
        time.sleep(delay)
        assert save_print(tab) in [file, None]
        tab.expect("events.includes('contextrestored')", True)
        tab.expect(ARE_AS_NOTED, True)
        tab.evaluate("document.querySelector('.toast button')?.click()")
        tab.expect(NOTICES, "")

    # Here the page is never told.
    tab.evaluate("document.querySelector('#print').getContext('2d').reset()")
    assert save_print(tab) in [file, None]


run(globals(), *GPU)
