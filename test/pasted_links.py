#!/usr/bin/env python3
"""Pastes links over an open page, and has the clipboard refuse one, which a page test can't."""
import json

from helpers.chromium import link_to, run


def test_a_good_link_takes_away_the_notice_of_a_bad_one(browser):
    tab = browser.open_tab()
    notice = "document.querySelector('.toasts')?.textContent.includes('damaged') ?? false"
    tab.load({})
    for link, is_damaged in [(link_to("Dashes")[:-10], True), (link_to("Dashes"), False)]:
        tab.evaluate(f"location.hash = {json.dumps(link)}")
        tab.expect(notice, is_damaged)


def test_a_link_that_cannot_be_copied_is_shown(browser):
    tab = browser.open_tab()
    link = browser.address + link_to("Dashes")
    selected = "(field => field?.value?.slice(field.selectionStart, field.selectionEnd))(document.activeElement)"
    for clipboard in ["undefined", "{ writeText: () => Promise.reject(new Error('refused')) }"]:
        tab.paste_link_to_dashes("Dashes")
        tab.evaluate(f"Object.defineProperty(navigator, 'clipboard', {{ value: {clipboard} }})")
        tab.evaluate("document.execCommand = () => false; document.querySelector('.copy-link').click()")
        tab.expect(selected, link)


run(globals())
