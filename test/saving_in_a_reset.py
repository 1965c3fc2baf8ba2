#!/usr/bin/env python3
"""Saves the print while Chromium's GPU process is restarting, which a page test can't."""
import time

from helpers.chromium import NOTICES, run
from helpers.graphics import ARE_AS_NOTED, GPU, crash_gpu, note_pictures, save_print


def test_whenever_the_print_is_saved_it_is_whole_or_refused(browser):
    tab = browser.open_tab()
    tab.load_ride_of_57()
    tab.press("f", "KeyF")
    note_pictures(tab)
    file = save_print(tab)
    for delay in [0, 0.1, 0.4, 0.8]:
        crash_gpu(tab)
        time.sleep(delay)
        assert save_print(tab) in [file, None]
        tab.expect("events.includes('contextrestored')", True)
        tab.expect(ARE_AS_NOTED, True)
        tab.evaluate("document.querySelector('.toast button')?.click()")
        tab.expect(NOTICES, "")

    # Here the page is never told.
    tab.evaluate("document.querySelector('#print').getContext('2d').reset()")
    assert save_print(tab) in [file, None]


run(globals(), *GPU)
