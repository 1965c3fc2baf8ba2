#!/usr/bin/env python3
"""Presses the shortcuts on keyboards of other layouts, which a page test can't."""
from helpers.chromium import PRINTED_SCORE, SCORE, run

# What each layout has in the places of Z, R and F.
LAYOUTS = {
    "Russian": "яка",
    "Russian with Caps Lock": "ЯКА",
    "Greek": "ζρφ",
    "Hebrew": "\u05d6\u05e8\u05db",
    "Arabic": "\u0626\u0642\u0628",
    "Georgian": "ზრფ",
    "Thai": "ผพด",
    "Korean": "ㅋㄱㄹ",
    "Hindi, whose vowels are marks": "\u0946\u0940\u093f",
}


def test_other_scripts_go_by_place(browser):
    tab = browser.open_tab()
    for layout, (z, r, f) in LAYOUTS.items():
        print(layout)
        tab.load_ride_of_57()
        for key, code, score in [(z, "KeyZ", "50"), (r, "KeyR", "0"), (z, "KeyZ", "50")]:
            tab.press(key, code)
            tab.expect(SCORE, score)
        tab.press(f, "KeyF")
        tab.expect(PRINTED_SCORE, "50")


def test_latin_letters_go_by_letter(browser):
    tab = browser.open_tab()
    tab.load_ride_of_57()
    for key in "yéıș;":
        for code in ["KeyZ", "KeyR", "KeyF"]:
            tab.press(key, code)
    tab.press("z", "KeyY")
    tab.press("f", "KeyY")
    tab.expect(PRINTED_SCORE, "50")


run(globals())
