#!/usr/bin/env python3
"""Holds the right mouse button down, where a page test can only click it."""
import time

from helpers.chromium import run

CAN_UNDO = "!document.querySelector('[aria-label=Undo]').disabled"


def test_only_the_left_button_leads_the_bicycle(browser):
    tab = browser.open_tab()
    tab.load({})
    tab.open_job("Center line")
    for button, has_moved in [("right", False), ("left", True)]:
        with tab.mouse_held(600, 280, button):
            time.sleep(3)
            tab.expect(CAN_UNDO, has_moved)


run(globals())
