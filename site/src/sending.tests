import test_tabs { BrowserTab, becomes_true, css, in_row, open_tab, wait }
import ./helpers/opening { make_dashes, new_tab, open_job, open_workshop_on }
import ./helpers/playing { color_at, figures, lead_to, listed, make_job, remove_job, title }
import ./helpers/samples { draft, link_to, saved_jobs, tangle }

with test_tabs

const damaged = "That link is damaged, so no job was added. It may have been cut short."

// The path and the fragment of the link that a button copies.
fn copied_by(tab: BrowserTab, button: Str) -> Text {
  tab.click(button)
  expect becomes_true(2s, () => tab.is_visible("The link is copied."))
  address = tab.copied() else panic("it's been copied")
  expect address.starts_with("http") and address.size <= 8000
  "/#{address.cut('#').1 else panic("it has a fragment")}"
}

fn open_elsewhere(link: Str) -> BrowserTab {
  tab = open_tab(link, browser: "friend")
  tab.set_frame_rate(10)
  wait(200ms)
  tab
}

fn hand_in_at(tab: BrowserTab, x: F64) {
  lead_to(tab, x, 280, 9s)
  tab.press("f")
}

test "a link opens its job in another browser, with no best, and only adds it once" {
  set_time_limit(120s)
  maker = make_dashes()
  hand_in_at(maker, 410)
  maker.click("Keep riding")
  link = copied_by(maker, "Copy link")
  maker.close()
  tab = open_elsewhere(link)
  expect title(tab) == "Dashes" and tab.is_visible("0 of 64 cells")
  expect listed(tab) == [("Dashes", "No best yet")] and tab.address() == "/"
  hand_in_at(tab, 790)
  tab.visit(link)
  expect title(tab) == "Dashes" and listed(tab) == [("Dashes", "Best 69")]
  remove_job(tab, "Dashes")
  tab.reload()
  expect listed(tab).is_empty()
  tab.visit(link[..link.size - 10])
  expect tab.is_visible(damaged) and listed(tab).is_empty()
}

test "a link keeps a name as it's written, and the list copies each job's own" {
  tab = open_tab(link_to(draft("Ёж & <b>#1", 251)))
  tab.visit(link_to(draft("Other", 252)))
  tab.click("Your jobs")
  link = copied_by(tab, in_row("Ёж & <b>#1", "Copy link"))
  expect title(open_elsewhere(link)) == "Ёж & <b>#1"
}

test "the largest job's link is short enough, and gives the same guides in another browser" {
  set_time_limit(120s)
  (layout, steps) = tangle(3, 2400)
  maker = open_workshop_on(layout, steps)
  make_job(maker, "漆".repeat(30))
  link = copied_by(maker, "Copy link")
  (cells, picture) = (maker.texts(css(".scoreboard small")), picture_of(maker))
  maker.close()
  tab = open_elsewhere(link)
  expect title(tab) == "漆".repeat(30) and tab.texts(css(".scoreboard small")) == cells
  expect picture_of(tab) == picture
  tab.click("Show me")
  wait(70s)
  expect figures(tab) == ["100", "100%", "0"] and tab.is_visible("0 cells")
}

fn picture_of(tab: BrowserTab) -> List<test_tabs.TestColor> {
  List.filled_by(60, i => color_at(tab, 250.0 + 11.0 * F64(i), 280.0 + F64(i % 5)))
}

test "a bad link says so, and changes nothing" {
  set_time_limit(120s)
  whole = link_to(draft("Dashes", 251))
  tab = open_job("Top coat")
  lead_to(tab, 280, 280, 3s)
  for (link, notice) in [
    (whole.replace("gA", "gB"), damaged),
    ("/#jo", damaged),
    ("/#job=%E0%A4%A", damaged),
    (
      link_to(draft("Dry", 60)),
      "That link's job is beyond the workshop's limits, so it wasn't added.",
    ),
  ] {
    tab.visit(link)
    expect tab.is_visible(notice) and title(tab) == "Top coat" and figures(tab)[0] == "20"
    expect tab.stored(:local, "jobs") is none
    tab.click("Dismiss")
  }

  fresh = open_elsewhere(whole[..whole.size - 10])
  wait(20s)
  expect fresh.is_visible(damaged) and fresh.is_visible("Start riding")
}

test "with 30 jobs kept, a new link is refused, and a link to one of them still opens it" {
  tab = new_tab(jobs: 30)
  tab.visit(link_to(draft("New", 251)))
  expect tab.is_visible(your_jobs.no_room) and tab.is_visible("Start riding")
  tab.visit(link_to(draft("Renamed", 307)))
  expect title(tab) == "Job 7" and tab.stored(:local, "jobs") == saved_jobs(30)
}

test "a link wins over the job that its tab had open, whose ride is kept" {
  tab = open_job("Top coat")
  lead_to(tab, 280, 280, 3s)
  tab.click("Help")
  tab.visit("/?from=chat#{fragment_for(draft("Dashes", 251))}")
  expect title(tab) == "Dashes" and tab.count(css("dialog")) == 0
  tab.reload()
  expect title(tab) == "Dashes"
  tab.click("Top coat")
  expect figures(tab)[0] == "20"
}
