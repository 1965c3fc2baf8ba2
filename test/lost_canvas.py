#!/usr/bin/env python3
"""Loses the canvases one at a time. That's only acted out, so it needs no GPU, which is slow to emulate."""
from helpers.chromium import run
from helpers.graphics import ARE_AS_NOTED, LOSE_CANVAS, note_pictures, visit_every_screen


def test_any_one_canvas_can_be_lost_by_itself(browser):
    for tab in visit_every_screen(browser):
        note_pictures(tab)
        for at in range(tab.evaluate("canvases.size")):
            tab.evaluate(f"{LOSE_CANVAS}([...canvases][{at}])")

            # A mouse that passes over a ride has the square drawn again, from what's kept off the page.
            for x, y in [(400, 400), (0, 0)]:
                tab.call("Input.dispatchMouseEvent", type="mouseMoved", x=x, y=y)
                tab.evaluate("new Promise(requestAnimationFrame)")
            tab.expect(ARE_AS_NOTED, True)


run(globals())
