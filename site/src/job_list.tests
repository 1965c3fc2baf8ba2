import test_tabs { css, open_tab, wait }
import ./helpers/opening {
  load_page, make_dashes, new_tab, open_job, open_welcome, open_workshop_on,
}
import ./helpers/playing {
  add_puddle, color_at, drag_on_square, figures, hold, is_dark, is_white, lead_to, listed, make_job,
  open_listed, remove_job, title,
}
import ./helpers/samples { dashes_layout, draft, link_to, saved_jobs, straight_on }

with test_tabs

test "with no jobs, the list says where to get one" {
  tab = open_job("Center line")
  tab.click("Your jobs")
  tab.click("Go to the workshop")
  expect title(tab) == "Workshop" and tab.count(css("dialog")) == 0
}

test "the list has the newest first, each with its own stars and best" {
  set_time_limit(120s)
  tab = open_welcome(jobs: 3)
  open_listed(tab, "Job 2")
  lead_to(tab, 600, 280, 6s)
  tab.press("f")
  tab.press("escape")
  expect listed(tab) == [("Job 3", "No best yet"), ("Job 2", "Best 80"), ("Job 1", "No best yet")]
  tab.click("Your jobs")
  for row, stars in ["0 stars", "2 stars", "0 stars"] {
    expect tab.attribute(css(".job-list li:nth-child({row + 1}) .stars"), "aria-label") == stars
  }
}

test "jobs that are made in two tabs are listed in both" {
  set_time_limit(120s)
  second = open_job("Workshop")
  first = make_dashes()
  add_puddle(second, "White", 80, 160, 280)
  add_puddle(second, "Red", 40, 160, 280)
  second.click("Ride")
  lead_to(second, 410, 280, 6s)
  make_job(second, "Center line")
  for tab in [first, second, first, second] {
    expect listed(tab).map(row => row.0) == ["Center line", "Dashes"]
    tab.reload()
  }
}

test "a tab that hasn't heard of the 30th job still can't keep a 31st" {
  tab = open_workshop_on(dashes_layout(), straight_on(251), jobs: 29)
  tab.store(:local, "jobs", saved_jobs(30), is_heard: false)
  make_job(tab, "Dashes")
  expect title(tab) == "Workshop" and tab.stored(:local, "jobs") == saved_jobs(30)
}

test "removing a job asks first, and takes its best and its rides, and no other's" {
  set_time_limit(120s)
  tab = open_welcome(jobs: 2)
  for name in ["Job 1", "Job 2"] {
    open_listed(tab, name)
    lead_to(tab, 410, 280, 5s)
    tab.press("f")
    tab.press("escape")
  }

  tab.press("r")
  hold(tab, "up", 300ms)
  tab.click("Your jobs")
  tab.click("Remove Job 2")
  tab.click("Cancel")
  tab.click("Close")
  expect listed(tab).size == 2 and tab.is_visible("Bring it back")
  remove_job(tab, "Job 2")
  expect title(tab) == "Center line" and not tab.is_visible("Bring it back")
  tab.reload()
  expect listed(tab) == [("Job 1", "Best 40")]
  expect tab.stored(:local, "records") == `{"best":{"made_1":40}}`
  expect tab.stored(:session, "rides") is some(rides) and not rides.contains("made_2")
  open_listed(tab, "Job 1")
  expect figures(tab)[0] == "40"

  // The same job, made again, starts afresh.
  other = open_workshop_on(dashes_layout(), straight_on(302))
  make_job(other, "Job 2")
  expect listed(tab)[0] == ("Job 2", "No best yet")
  open_listed(tab, "Job 2")
  expect tab.is_disabled("Undo")
}

test "a job that's removed in one tab closes in another, even under its print" {
  set_time_limit(120s)
  tab = open_welcome(jobs: 1)
  open_listed(tab, "Job 1")
  hold(tab, "up", 3s)
  tab.press("f")
  remove_job(open_tab("/"), "Job 1")
  expect title(tab) == "Center line" and tab.count(css("dialog")) == 0
  expect tab.is_visible("“Job 1” was removed in another tab.") and listed(tab).is_empty()
  expect tab.stored(:local, "records") == `{"best":{}}`
}

test "a job that can't be saved says so, and can still be played" {
  tab = open_workshop_on(dashes_layout(), straight_on(251))
  tab.set_storage_full(true)
  make_job(tab, "Dashes")
  expect tab.is_visible("Your changes couldn't be saved on this device.") and title(tab) == "Dashes"
}

test "later work in the workshop never changes a job" {
  set_time_limit(120s)
  tab = make_dashes()
  for work in ["Move", "Start over", "Remove the puddle"] {
    tab.click("Workshop")
    if work == "Move" { drag_on_square(tab, (160, 280), (258, 277)) } else { tab.click(work) }
    open_listed(tab, "Dashes")
    wait(200ms)
    expect tab.is_visible("0 of 64 cells")
    expect is_white(color_at(tab, 160, 292)) and is_dark(color_at(tab, 256, 294))
  }
}

test "random clicks and keys don't break the workshop or a made job" {
  set_time_limit(120s)
  tab = open_workshop_on(dashes_layout(), straight_on(251), jobs: 2)
  if each(false, true) { make_job(tab, "Dashes") }
  tab.run_random_steps(30)
}

test "removing the open job goes on to the town's first job without a star, and keeps the bests" {
  set_time_limit(120s)
  bests = `{"best":{"center_line":50,"there_and_back":49}}`
  tab = new_tab()
  tab.store(:local, "records", bests)
  load_page(tab, link_to(draft("Dashes", 251)))
  expect title(tab) == "Dashes"
  remove_job(tab, "Dashes")
  expect title(tab) == "There and back" and tab.stored(:local, "records") == bests
}
