#!/usr/bin/env python3
"""Reads the words that are drawn under the print, which a page test can't."""
import json

from helpers.chromium import SCORE, link_to, run

RECORD_CAPTION = """
    const fillText = CanvasRenderingContext2D.prototype.fillText
    CanvasRenderingContext2D.prototype.fillText = function (text, ...place) {
      if (this.canvas.id == "print") (this.canvas.words ??= []).push(text)
      fillText.call(this, text, ...place)
    }
"""
CAPTION = "document.querySelector('#print')?.words?.map(text => text.trim())"


def test_each_caption_has_its_own_job_and_figures(browser):
    tab = browser.open_tab()
    cases = [
        ("center_line", "Center line", 425, ["★★★ 92", "100% covered, 36 stray cells"]),
        ("there_and_back", "There and back", 1, ["0", "0% covered, 0 stray cells"]),
        ("long_bend", "The long bend", 1, ["0", "0% covered, 0 stray cells"]),
        ("double_time", "Double time", 150, ["13", "13% covered, 0 stray cells"]),
        # This is as far as leading the bicycle to (280, 280).
        ("top_coat", "Top coat", 103, ["20", "20% covered, 0 stray cells"]),
        ("zebra", "Zebra crossing", 1, ["0", "0% covered, 0 stray cells"]),
        ("roundabouts", "Roundabouts", 1, ["0", "0% covered, 0 stray cells"]),
        ("free_ride", "Free ride", 1, []),
    ]
    tab.load({job: moves for job, _, moves, _ in cases})
    tab.evaluate(RECORD_CAPTION)
    for _, title, _, figures in cases:
        tab.open_job(title)
        tab.press("f", "KeyF")
        tab.expect(CAPTION, [title, "Wet Paint Bicycle", *figures])


def test_a_made_job_has_its_name_in_the_caption(browser):
    tab = browser.open_tab()
    tab.paste_link_to_dashes("Dashes")
    key = tab.evaluate("'made_' + JSON.parse(localStorage.jobs).jobs[0].number")

    # This is as far as leading the bicycle to (790, 280).
    tab.load({key: 346})
    tab.evaluate(f"{RECORD_CAPTION}; location.hash = {json.dumps(link_to('Renamed'))}")
    tab.expect(SCORE, "69")
    tab.press("f", "KeyF")
    tab.expect(CAPTION, ["Dashes", "Wet Paint Bicycle", "★ 69", "100% covered, 80 stray cells"])


run(globals())
