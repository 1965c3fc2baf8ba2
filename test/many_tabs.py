#!/usr/bin/env python3
"""Has several tabs save at the same moment, which a page test can't, as its tabs go one by one."""
import itertools
import random
import time

from helpers.chromium import NOTICES, PRINTED_SCORE, SCORE, TITLE, link_to, repeated, run, wait_for

LINKS = {
    "Ann": link_to("Ann", [(1, 160, 280)]),
    "Bob": link_to("Bob", [(2, 160, 280)]),
    "Cat": link_to("Cat", [(3, 160, 280)]),
    "Dan": link_to("Dan", [(4, 160, 280)]),
    "Eve": link_to("Eve", [(1, 160, 280), (1, 800, 80)]),
}
NO_BEST = "No best yet"
FULL = "already keeps 30 jobs"
ROWS = """[...document.querySelectorAll('.job-list li')]
    .map(row => [row.querySelector('strong').textContent, row.querySelector('.best').textContent]).sort()"""


def expect_listed(tab, bests):
    tab.click(".your-jobs")
    tab.expect(ROWS, sorted(map(list, bests.items())))
    tab.click(".job-list header button")


def expect_listed_for_good(tabs, bests):
    for tab in tabs:
        expect_listed(tab, bests)
        tab.reload()
        expect_listed(tab, bests)


def ask_to_remove(tab, name):
    tab.click(".your-jobs")
    tab.click(f'[aria-label="Remove {name}"]')


def keep_others(browser, count):
    tab = browser.open_tab()
    tab.load({})
    names = [f"Job {number}" for number in range(count)]
    for number, name in enumerate(names):
        tab.evaluate(f"location.hash = '{link_to(name, moves=300 + number)}'")
        tab.expect(TITLE, name)
    return names


def open_the_five(browser):
    tabs = browser.open_at_once(LINKS.values())
    for tab, name in zip(tabs, LINKS):
        tab.expect(f"[{TITLE}, location.hash]", [name, ""])
    for tab, name in zip(tabs, LINKS):
        expect_listed(tab, dict.fromkeys(LINKS, NO_BEST))
        tab.expect(f"[{TITLE}, {NOTICES}]", [name, ""])
    return tabs


@repeated(9)
def test_five_links_at_once_each_open_their_job(browser):
    open_the_five(browser)


def test_jobs_that_came_at_once_have_their_own_bests_and_can_be_removed(browser):
    tabs = open_the_five(browser)
    bests = dict.fromkeys(LINKS, NO_BEST)
    expect_listed_for_good(tabs, bests)
    for tab, name in zip(tabs, LINKS):
        tab.expect(TITLE, name)

    tabs[0].lead_to(410, 280, score="50")
    tabs[0].press("f", "KeyF")
    tabs[0].expect("document.querySelector('.report .best')?.textContent", "Your best is 50.")
    bests["Ann"] = "Best 50"
    expect_listed_for_good(tabs, bests)

    ask_to_remove(tabs[2], "Bob")
    tabs[2].click(".confirm button:last-of-type")
    del bests["Bob"]
    expect_listed_for_good(tabs, bests)


def test_one_link_in_two_tabs_is_kept_once(browser):
    tabs = browser.open_at_once([LINKS["Ann"]] * 2)
    for tab in tabs:
        tab.expect(TITLE, "Ann")
    for tab in tabs:
        expect_listed(tab, {"Ann": NO_BEST})
        assert tab.evaluate(TITLE) == "Ann" and "removed" not in tab.evaluate(NOTICES)


def test_of_two_links_at_once_only_one_gets_the_last_place(browser):
    names = keep_others(browser, 29)
    tabs = browser.open_at_once([LINKS["Ann"], LINKS["Bob"]])
    outcome = f"{NOTICES}.includes('{FULL}') ? 'full' : {TITLE}"
    endings = [["Ann", "full"], ["full", "Bob"]]
    wait_for(lambda: [tab.evaluate(outcome) for tab in tabs] in endings, True, "that just one is refused")
    kept = "Ann" if tabs[0].evaluate(TITLE) == "Ann" else "Bob"
    expect_listed_for_good(tabs, dict.fromkeys(names + [kept], NO_BEST))


class Deeds:
    """Each deed readies a tab and notes what should come of it. It returns the code that does it, and
    a condition that holds once it's over. These are all the ways to change what a browser keeps."""

    def __init__(self, rng, names):
        self.rng, self.bests = rng, dict.fromkeys(names)
        self.lengths = itertools.count(400)

    def begin_round(self):
        # No two deeds clash, so the outcome doesn't depend on their order.
        names = self.rng.sample(sorted(self.bests), len(self.bests))
        self.to_finish, self.to_remove = names[:2], names[2:]

    def receive(self, tab):
        moves = next(self.lengths)
        self.bests[name := f"Sent {moves}"] = None
        tab.load({})
        return f"location.hash = '{link_to(name, moves=moves)}'", f"{TITLE} == '{name}'"

    def make(self, tab):
        moves = next(self.lengths)
        self.bests[name := f"Made {moves}"] = None
        tab.load({"workshop": moves}, {"puddles": [{"paint": "red", "breadth": "small", "x": 160, "y": 280}]})
        tab.open_job("Workshop")
        tab.click(".bench-footer .primary")
        tab.expect("document.activeElement.tagName", "INPUT")
        tab.call("Input.insertText", text=name)
        return "document.querySelector('.naming .primary').click()", f"{TITLE} == '{name}'"

    def finish(self, tab):
        name = self.rng.choice(self.to_finish)
        number = tab.evaluate(f"JSON.parse(localStorage.jobs).jobs.find(job => job.name == '{name}').number")
        tab.load({f"made_{number}": self.rng.randrange(1, 300)})
        tab.click(".your-jobs")
        tab.evaluate(f"[...document.querySelectorAll('.job-list strong')].find(it => it.textContent == '{name}').click()")
        tab.expect(TITLE, name)
        self.bests[name] = max(self.bests[name] or 0, int(tab.evaluate(SCORE)))
        return "document.querySelector('aside .primary').click()", f"{PRINTED_SCORE} !== undefined"

    def remove(self, tab):
        del self.bests[name := self.to_remove.pop()]
        tab.load({})
        ask_to_remove(tab, name)
        tab.expect("document.querySelector('.confirm') !== null", True)
        gone = f"!document.querySelector('[aria-label=\"Remove {name}\"]')"
        return "document.querySelector('.confirm button:last-of-type').click()", gone

    def listed(self):
        return {name: NO_BEST if best is None else f"Best {best}" for name, best in self.bests.items()}


def test_whatever_tabs_do_at_once_comes_out_as_if_they_had_gone_one_by_one(browser):
    rng = random.Random(1)
    deeds = Deeds(rng, keep_others(browser, 10))
    tabs, witness = [browser.open_tab() for _ in range(4)], browser.open_tab()
    for tab in [*tabs, witness]:
        tab.load({})

    # Each kind of deed meets each kind, in some round.
    kinds = [deeds.receive, deeds.make, deeds.finish, deeds.remove]
    for pair in itertools.combinations_with_replacement(kinds, 2):
        deeds.begin_round()
        plans = [deed(tab) for tab, deed in zip(tabs, [*pair, *rng.choices(kinds, k=2)])]
        moment = time.time() * 1000 + 200
        for tab, (code, _) in zip(tabs, plans):
            browser.send("Runtime.evaluate", tab.session, expression=f"while (Date.now() < {moment}); {code}")
        for tab, (_, is_over) in zip(tabs, plans):
            tab.expect(is_over, True)
        expect_listed(witness, deeds.listed())
        assert not any("removed" in tab.evaluate(NOTICES) for tab in tabs)
    expect_listed_for_good([*tabs, witness], deeds.listed())


# This takes the turn, as a tab that's slow to save would, and keeps it until `isDone`.
HOLD_TURN = """indexedDB.open('turns').onsuccess = ({ target }) => {
    const stamps = target.result.transaction('stamps', 'readwrite').objectStore('stamps')
    const hold = () => { window.hasTurn = true; if (!window.isDone) stamps.count().onsuccess = hold }
    stamps.count().onsuccess = hold
}"""


def test_a_reload_while_waiting_for_a_turn_loses_no_score_and_no_link(browser):
    holder, tab = browser.open_at_once([LINKS["Ann"]])[0], browser.open_tab()
    holder.expect(TITLE, "Ann")
    holder.evaluate(HOLD_TURN)
    holder.expect("window.hasTurn", True)
    tab.load_ride_of_57()
    tab.press("f", "KeyF")
    tab.expect("document.querySelector('.report .best')?.textContent", "Your best is 57.")
    tab.evaluate(f"location.hash = '{LINKS['Bob']}'")
    time.sleep(0.5)
    assert tab.evaluate(TITLE) == "Center line"
    tab.reload()
    holder.evaluate("window.isDone = true")
    tab.expect(f"[{TITLE}, location.hash]", ["Bob", ""])
    tab.expect("document.querySelector('nav button').ariaDescription", "Your best is 57.")


def test_a_turn_waits_to_see_the_last_one_but_not_for_ever(browser):
    tab = browser.open_tab()
    tab.load({})
    began = time.monotonic()
    for name in ["Ann", "Bob"]:
        tab.evaluate(f"delete localStorage.last_turn; location.hash = '{LINKS[name]}'")
        tab.expect(TITLE, name)
    assert time.monotonic() - began > 4


def test_a_browser_that_refuses_indexeddb_still_keeps_jobs(browser):
    refusal = "{ throw new DOMException('refused', 'SecurityError') }"
    getters = {"Ann": refusal, "Bob": "{}", "Cat": f"{{ return {{ open() {refusal} }} }}"}
    for name, getter in getters.items():
        tab = browser.open_tab()
        tab.load({})
        tab.evaluate(f"void Object.defineProperty(window, 'indexedDB', {{ get() {getter} }})")
        tab.evaluate(f"location.hash = '{LINKS[name]}'")
        tab.expect(TITLE, name)
    expect_listed_for_good([tab], dict.fromkeys(getters, NO_BEST))


run(globals())
