import test_tabs { BrowserTab, becomes_true, css, wait }
import ./helpers/opening { make_dashes, open_job, open_workshop_on, ride_dashes }
import ./helpers/playing {
  add_puddle, color_at, counts, drag_on_square, figures, lead_to, make_job, title,
}
import ./helpers/samples { dashes_layout, saved_jobs, straight_on }

with test_tabs

fn refusals(tab: BrowserTab) -> List<Text> { tab.texts(css(".naming [role=alert] p")) }

test "a made job opens on a clean square, and plays as the town's do" {
  set_time_limit(120s)
  tab = make_dashes()
  expect title(tab) == "Dashes" and tab.is_visible("0 of 64 cells") and tab.is_disabled("Undo")

  // The street follows the ride, and a guide is lighter than it.
  expect color_at(tab, 544, 283).r > color_at(tab, 496, 283).r + 15
  expect color_at(tab, 496, 310).r < color_at(tab, 700, 310).r - 15
  for (x, score) in [(410.0, "50"), (600.0, "100"), (790.0, "69")] {
    lead_to(tab, x, 280, 6s)
    expect figures(tab)[0] == score
  }

  expect tab.is_visible("80 cells")
  tab.click("Start over")
  tab.click("Undo")
  tab.click("Finish")
  expect tab.is_visible("Your best is 69.")
  expect tab.texts(css(".choices button")) == ["Save the print", "Keep riding"]
  tab.click("Keep riding")
  tab.click("Show me")
  wait(4s)
  expect figures(tab) == ["100", "100%", "0"] and tab.is_visible("0 cells")
  tab.reload()
  expect title(tab) == "Dashes" and figures(tab)[0] == "69"
  tab.click("Finish")
  expect tab.is_visible("Your best is 69.")
}

test "a made job with a town job's name shares nothing with it" {
  set_time_limit(120s)
  tab = open_job("Workshop")
  add_puddle(tab, "White", 80, 160, 280)
  add_puddle(tab, "Red", 40, 160, 280)
  tab.click("Ride")
  lead_to(tab, 410, 280, 6s)
  make_job(tab, "Center line")
  lead_to(tab, 410, 280, 6s)
  tab.click("Finish")
  expect tab.is_visible("72 of 72 cells") and tab.is_visible("Your best is 100.")
  tab.click("Keep riding")
  town_job = css("nav button:first-child")
  tab.click(town_job)
  expect tab.is_visible("0 of 112 cells") and tab.is_disabled("Undo")
  expect tab.attribute(town_job, "aria-description") is none
}

test "too little paint and a bad name are refused, saying what's wrong" {
  set_time_limit(120s)
  tab = ride_dashes(220)
  make_job(tab, "Dashes")
  expect refusals(tab) == ["A job needs at least 40 painted cells, and this ride has 0."]
  tab.click("Cancel")
  lead_to(tab, 310, 280, 5s)
  expect counts(tab)[0] == "40 painted cells"
  for (name, refusal) in [
    ("   ", "A job needs a name."),
    ("wasd zrf?".pad_end(31, 'a'), "A name can have at most 30 characters."),
  ] {
    make_job(tab, name)
    expect refusals(tab) == [refusal] and tab.stored(:local, "jobs") is none
    tab.press("escape")
  }

  make_job(tab, " Ёж & <b>#1 ")
  expect title(tab) == "Ёж & <b>#1" and tab.is_visible("0 of 16 cells")
  lead_to(tab, 310, 280, 3s)
  tab.click("Finish")
  tab.click("Save the print")
  expect becomes_true(5s, () => tab.downloads().size == 1)
  expect tab.downloads()[0].name == "wet-paint-ёж-b-1.png"
}

test "a ride of 2,400 moves makes a job, and one of 2,401 doesn't" {
  set_time_limit(120s)
  moves = each(2400, 2401)
  tab = open_workshop_on(dashes_layout(), straight_on(moves))
  expect counts(tab)[1] == "{moves.with_commas()} moves"
  make_job(tab, "Long")
  if moves == 2400 {
    expect title(tab) == "Long"
  } else {
    expect refusals(tab) == ["A job can have at most 2,400 moves, and this ride has 2,401."]
  }
}

test "the workshop stays as it was, and making the same job again opens the one that's kept" {
  set_time_limit(120s)
  tab = make_dashes()
  lead_to(tab, 410, 280, 6s)
  tab.click("Workshop")
  expect counts(tab) == ["160 painted cells", "251 moves"]
  drag_on_square(tab, (160, 280), (256, 280))
  expect counts(tab)[0] == "126 painted cells"
  make_job(tab, "Dashes")
  expect tab.is_visible("0 of 51 cells")
  tab.click("Workshop")
  drag_on_square(tab, (256, 280), (160, 280))
  make_job(tab, "Another name")
  expect title(tab) == "Dashes" and tab.is_visible("32 of 64 cells")
  expect tab.is_visible("You already have this job, as “Dashes”.")
}

test "a 31st job is refused, and all 30 stay" {
  tab = open_workshop_on(dashes_layout(), straight_on(251), jobs: 30)
  make_job(tab, "Dashes")
  expect refusals(tab) == [your_jobs.no_room] and title(tab) == "Workshop"
  expect tab.stored(:local, "jobs") == saved_jobs(30)
}

test "the keyboard alone names a job, and its letters aren't taken for shortcuts" {
  tab = open_workshop_on(dashes_layout(), straight_on(251))
  tab.press_in("Make it a job", "enter")
  expect tab.is_focused("Name")
  for key in ["r", "z", "x", "backspace", "left", "a", "enter"] { tab.press(key) }
  expect title(tab) == "raz" and tab.is_visible("0 of 64 cells")
  tab.click("Workshop")
  expect counts(tab) == ["160 painted cells", "251 moves"]
}
