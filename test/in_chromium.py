#!/usr/bin/env python3
"""Tries the built site in Chromium, for what a page test can't do: press a key of another layout,
read the words on a canvas, paste a link over an open page, and have the clipboard refuse."""
import json

from chromium import NOTICES, PRINTED_SCORE, SCORE, TITLE, link_to, run


def open_ride_of_57(tab):
    # This stops within a move of where leading the bicycle to (600, 280) does.
    tab.load({"center_line": 250})
    tab.open_job("Center line")
    tab.expect(SCORE, "57")


# What each layout has in the places of Z, R and F.
LAYOUTS = {
    "Russian": "яка",
    "Russian with Caps Lock": "ЯКА",
    "Greek": "ζρφ",
    "Hebrew": "\u05d6\u05e8\u05db",
    "Arabic": "\u0626\u0642\u0628",
    "Georgian": "ზრფ",
    "Thai": "ผพด",
    "Korean": "ㅋㄱㄹ",
    "Hindi, whose vowels are marks": "\u0946\u0940\u093f",
}


def test_other_scripts_go_by_place(browser):
    tab = browser.open_tab()
    for layout, (z, r, f) in LAYOUTS.items():
        print(layout)
        open_ride_of_57(tab)
        for key, code, score in [(z, "KeyZ", "50"), (r, "KeyR", "0"), (z, "KeyZ", "50")]:
            tab.press(key, code)
            tab.expect(SCORE, score)
        tab.press(f, "KeyF")
        tab.expect(PRINTED_SCORE, "50")


def test_latin_letters_go_by_letter(browser):
    tab = browser.open_tab()
    open_ride_of_57(tab)
    for key in "yéıș;":
        for code in ["KeyZ", "KeyR", "KeyF"]:
            tab.press(key, code)
    tab.press("z", "KeyY")
    tab.press("f", "KeyY")
    tab.expect(PRINTED_SCORE, "50")


RECORD_CAPTION = """
    const fillText = CanvasRenderingContext2D.prototype.fillText
    CanvasRenderingContext2D.prototype.fillText = function (text, ...place) {
      if (this.canvas.id == "print") (this.canvas.words ??= []).push(text)
      fillText.call(this, text, ...place)
    }
"""
CAPTION = "document.querySelector('#print')?.words?.map(text => text.trim())"


def test_each_caption_has_its_own_job_and_figures(browser):
    tab = browser.open_tab()
    cases = [
        ("center_line", "Center line", 425, ["★★★ 92", "100% covered, 36 stray cells"]),
        ("there_and_back", "There and back", 1, ["0", "0% covered, 0 stray cells"]),
        ("long_bend", "The long bend", 1, ["0", "0% covered, 0 stray cells"]),
        ("double_time", "Double time", 150, ["13", "13% covered, 0 stray cells"]),
        # This is as far as leading the bicycle to (280, 280).
        ("top_coat", "Top coat", 103, ["20", "20% covered, 0 stray cells"]),
        ("zebra", "Zebra crossing", 1, ["0", "0% covered, 0 stray cells"]),
        ("roundabouts", "Roundabouts", 1, ["0", "0% covered, 0 stray cells"]),
        ("free_ride", "Free ride", 1, []),
    ]
    tab.load({job: moves for job, _, moves, _ in cases})
    tab.evaluate(RECORD_CAPTION)
    for _, title, _, figures in cases:
        tab.open_job(title)
        tab.press("f", "KeyF")
        tab.expect(CAPTION, [title, "Wet Paint Bicycle", *figures])


def paste_link_to_dashes(tab, name):
    """Only the fragment changes, so the page isn't loaded again."""
    tab.load({})
    tab.evaluate(f"window.stayed = true; location.hash = {json.dumps(link_to(name))}")
    tab.expect(TITLE, name)
    tab.expect("[window.stayed, location.hash]", [True, ""])


def test_a_made_job_has_its_name_in_the_caption(browser):
    tab = browser.open_tab()
    paste_link_to_dashes(tab, "Dashes")
    key = tab.evaluate("'made_' + JSON.parse(localStorage.jobs).jobs[0].number")

    # This is as far as leading the bicycle to (790, 280).
    tab.load({key: 346})
    tab.evaluate(f"{RECORD_CAPTION}; location.hash = {json.dumps(link_to('Renamed'))}")
    tab.expect(SCORE, "69")
    tab.press("f", "KeyF")
    tab.expect(CAPTION, ["Dashes", "Wet Paint Bicycle", "★ 69", "100% covered, 80 stray cells"])


def test_a_good_link_takes_away_the_notice_of_a_bad_one(browser):
    tab = browser.open_tab()
    notice = "document.querySelector('.toasts')?.textContent.includes('damaged') ?? false"
    tab.load({})
    for link, is_damaged in [(link_to("Dashes")[:-10], True), (link_to("Dashes"), False)]:
        tab.evaluate(f"location.hash = {json.dumps(link)}")
        tab.expect(notice, is_damaged)


def test_a_link_that_cannot_be_copied_is_shown(browser):
    tab = browser.open_tab()
    link = browser.address + link_to("Dashes")
    selected = "(field => field?.value?.slice(field.selectionStart, field.selectionEnd))(document.activeElement)"
    for clipboard in ["undefined", "{ writeText: () => Promise.reject(new Error('refused')) }"]:
        paste_link_to_dashes(tab, "Dashes")
        tab.evaluate(f"Object.defineProperty(navigator, 'clipboard', {{ value: {clipboard} }})")
        tab.evaluate("document.execCommand = () => false; document.querySelector('.copy-link').click()")
        tab.expect(selected, link)


FREE_RIDE = "JSON.parse(sessionStorage.rides).moves.free_ride"


def test_a_long_ride_gives_way_to_a_short_one(browser):
    # Each of these moves takes 34 characters, so they leave no room for even the open job's name.
    length = (5 * 2**20 - 40) // 34
    tab = browser.open_tab()
    tab.load({"free_ride": length})
    tab.open_job("Center line")
    tab.lead_to(600, 280, score="57")
    kept = []
    for notice in ["Your ride on “Free ride” was cut short, since this tab had no room to save it all.", ""]:
        tab.reload()
        tab.expect(f"[{TITLE}, {SCORE}]", ["Center line", "57"])
        tab.expect("document.querySelector('.scoreboard small').textContent", "64 of 112 cells")
        tab.expect(NOTICES, notice)
        tab.expect(f"{FREE_RIDE}.every(move => move.heading == 0 && !move.is_skidding)", True)
        kept.append(tab.evaluate(f"{FREE_RIDE}.length"))
        needed = tab.evaluate("JSON.stringify(JSON.parse(sessionStorage.rides).moves.center_line).length") / 34
    assert kept[0] == kept[1] and needed - 1 <= length - kept[0] <= needed + 15, (kept, needed)


run(globals())
