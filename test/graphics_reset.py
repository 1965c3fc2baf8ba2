#!/usr/bin/env python3
"""Restarts Chromium's GPU process, as a graphics driver's reset does, which a page test can't."""
import time

from helpers.chromium import PRINTED_SCORE, run
from helpers.graphics import ARE_AS_NOTED, GPU, crash_gpu, is_pale, note_pictures, reset_graphics
from helpers.graphics import save_print, visit_every_screen


def test_the_square_comes_back_and_can_be_ridden_on(browser):
    tab = browser.open_tab()
    tab.load_ride_of_57()
    note_pictures(tab)
    reset_graphics(tab)
    tab.expect(ARE_AS_NOTED, True)

    tab.lead_to(790, 280, score="85")
    tab.call("Input.dispatchMouseEvent", type="mouseMoved", x=0, y=0)
    note_pictures(tab)

    # The two new dashes are on their guides, and no bicycle is left between the dashes.
    assert [is_pale(tab, x, 282) for x in [640, 736]] == [True, True]
    assert [is_pale(tab, x, 282) for x in [592, 688]] == [False, False]


def test_the_print_comes_back_and_is_saved_as_before(browser):
    tab = browser.open_tab()
    tab.load_ride_of_57()
    tab.press("f", "KeyF")
    note_pictures(tab)
    file = save_print(tab)
    reset_graphics(tab)
    tab.expect(ARE_AS_NOTED, True)
    tab.expect(PRINTED_SCORE, "57")
    assert file and save_print(tab) == file


def test_every_picture_on_every_screen_comes_back(browser):
    for tab in visit_every_screen(browser):
        note_pictures(tab)
        reset_graphics(tab)
        tab.expect(ARE_AS_NOTED, True)


def test_a_tab_that_was_hidden_during_the_reset_comes_back(browser):
    tab = browser.open_tab()
    tab.load_ride_of_57()
    note_pictures(tab)
    browser.open_tab().call("Page.bringToFront")
    tab.expect("document.hidden", True)
    crash_gpu(tab)
    time.sleep(1)
    tab.call("Page.bringToFront")
    tab.expect("events.includes('contextrestored')", True)
    tab.expect(ARE_AS_NOTED, True)


run(globals(), *GPU)
