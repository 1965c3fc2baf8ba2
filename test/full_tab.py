#!/usr/bin/env python3
"""Reloads a tab whose rides fill its storage, which a page test can't, as it needs some room itself."""
import time

from helpers.chromium import NOTICES, SCORE, TITLE, run

FREE_RIDE = "JSON.parse(sessionStorage.rides).moves.free_ride"


def test_a_long_ride_gives_way_to_a_short_one(browser):
    # Each of these moves takes 34 characters, so they leave no room for even the open job's name.
    length = (5 * 2**20 - 40) // 34
    tab = browser.open_tab()
    tab.load({"free_ride": length})
    tab.open_job("Center line")
    tab.lead_to(600, 280, score="57")
    kept = []
    for notice in ["Your ride on “Free ride” was cut short, since this tab had no room to save it all.", ""]:
        tab.reload()
        tab.expect(f"[{TITLE}, {SCORE}]", ["Center line", "57"])
        tab.expect("document.querySelector('.scoreboard small').textContent", "64 of 112 cells")
        tab.expect(NOTICES, notice)
        tab.expect(f"{FREE_RIDE}.every(move => move.heading == 0 && !move.is_skidding)", True)
        kept.append(tab.evaluate(f"{FREE_RIDE}.length"))
        needed = tab.evaluate("JSON.stringify(JSON.parse(sessionStorage.rides).moves.center_line).length") / 34
    assert kept[0] == kept[1] and needed - 1 <= length - kept[0] <= needed + 15, (kept, needed)


def test_equally_long_rides_give_way_together(browser):
    keys, length = ["top_coat", "zebra", "free_ride"], (5 * 2**20 - 200) // 34 // 3
    tab = browser.open_tab()
    tab.load(dict.fromkeys(keys, length))
    tab.open_job("Center line")
    tab.lead_to(600, 280, score="57")
    tab.reload()
    tab.expect(f"[{TITLE}, {SCORE}]", ["Center line", "57"])
    kept = {tab.evaluate(f"JSON.parse(sessionStorage.rides).moves.{key}.length") for key in keys}
    assert len(kept) == 1 and max(kept) < length, kept

    names = "“Top coat”, “Zebra crossing” and “Free ride”"
    notice = f"Your rides on {names} were cut short, since this tab had no room to save it all."
    tab.expect(NOTICES, notice)
    time.sleep(15)
    assert tab.evaluate(NOTICES) == notice


run(globals())
