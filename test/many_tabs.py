#!/usr/bin/env python3
"""Has several tabs save at the same moment, which a page test can't, as its tabs go one by one."""
from chromium import NOTICES, TITLE, fresh_browser, link_to, run, wait_for

LINKS = {
    "Ann": link_to("Ann", [(1, 160, 280)]),
    "Bob": link_to("Bob", [(2, 160, 280)]),
    "Cat": link_to("Cat", [(3, 160, 280)]),
    "Dan": link_to("Dan", [(4, 160, 280)]),
    "Eve": link_to("Eve", [(1, 160, 280), (1, 800, 80)]),
}
NO_BEST = "No best yet"
FULL = "already keeps 30 jobs"
ROWS = """[...document.querySelectorAll('.job-list li')]
    .map(row => [row.querySelector('strong').textContent, row.querySelector('.best').textContent]).sort()"""


def expect_listed(tab, bests):
    tab.click(".your-jobs")
    tab.expect(ROWS, sorted(map(list, bests.items())))
    tab.click(".job-list header button")


def expect_listed_for_good(tabs, bests):
    for tab in tabs:
        expect_listed(tab, bests)
        tab.reload()
        expect_listed(tab, bests)


def ask_to_remove(tab, name):
    tab.click(".your-jobs")
    tab.click(f'[aria-label="Remove {name}"]')


def keep_others(browser, count):
    tab = browser.open_tab()
    tab.load({})
    names = [f"Job {number}" for number in range(count)]
    for number, name in enumerate(names):
        tab.evaluate(f"location.hash = '{link_to(name, moves=300 + number)}'")
        tab.expect(TITLE, name)
    return names


def open_the_five(browser):
    tabs = browser.open_at_once(LINKS.values())
    for tab, name in zip(tabs, LINKS):
        tab.expect(f"[{TITLE}, location.hash]", [name, ""])
    for tab, name in zip(tabs, LINKS):
        expect_listed(tab, dict.fromkeys(LINKS, NO_BEST))
        tab.expect(f"[{TITLE}, {NOTICES}]", [name, ""])
    return tabs


def test_five_links_at_once_each_open_their_job(_):
    for _ in range(9):
        with fresh_browser() as browser:
            open_the_five(browser)


def test_jobs_that_came_at_once_have_their_own_bests_and_can_be_removed(browser):
    tabs = open_the_five(browser)
    bests = dict.fromkeys(LINKS, NO_BEST)
    expect_listed_for_good(tabs, bests)
    for tab, name in zip(tabs, LINKS):
        tab.expect(TITLE, name)

    tabs[0].lead_to(410, 280, score="50")
    tabs[0].press("f", "KeyF")
    tabs[0].expect("document.querySelector('.report .best')?.textContent", "Your best is 50.")
    bests["Ann"] = "Best 50"
    expect_listed_for_good(tabs, bests)

    ask_to_remove(tabs[2], "Bob")
    tabs[2].click(".confirm button:last-of-type")
    del bests["Bob"]
    expect_listed_for_good(tabs, bests)


def test_one_link_in_two_tabs_is_kept_once(browser):
    tabs = browser.open_at_once([LINKS["Ann"]] * 2)
    for tab in tabs:
        tab.expect(TITLE, "Ann")
    for tab in tabs:
        expect_listed(tab, {"Ann": NO_BEST})
        assert tab.evaluate(TITLE) == "Ann" and "removed" not in tab.evaluate(NOTICES)


def test_of_two_links_at_once_only_one_gets_the_last_place(browser):
    names = keep_others(browser, 29)
    tabs = browser.open_at_once([LINKS["Ann"], LINKS["Bob"]])
    outcome = f"{NOTICES}.includes('{FULL}') ? 'full' : {TITLE}"
    endings = [["Ann", "full"], ["full", "Bob"]]
    wait_for(lambda: [tab.evaluate(outcome) for tab in tabs] in endings, True, "that just one is refused")
    kept = "Ann" if tabs[0].evaluate(TITLE) == "Ann" else "Bob"
    expect_listed_for_good(tabs, dict.fromkeys(names + [kept], NO_BEST))


run(globals())
