import test_tabs { css, open_tab, role, wait }
import ./helpers/opening { load_page, new_tab, open_job }
import ./helpers/playing { color_at, figures, has_vest_near, hold, lead_to, title }
import ./route { track_of }
import ./town { TownJob }

with test_tabs

test "for someone who asks for less motion, the welcome opens at the end, and stands still" {
  set_time_limit(120s)
  is_reduced = each(true, false)
  tab = new_tab()
  tab.set_reduced_motion(is_reduced)
  load_page(tab)
  wait(200ms)

  // The bicycle is always over one of these places, and its rider is some 30 behind the wheel.
  welcome = TownJob.free_ride.plan()
  track = track_of(welcome.course.start, welcome.moves())
  places = List.filled_by(track.size / 20, at => track[20 * at])
  last_seat = track[track.size - 15]
  expect has_vest_near(tab, last_seat.x, last_seat.y) == is_reduced
  before = places.map(place => color_at(tab, place.x, place.y))
  wait(2s)
  expect (places.map(place => color_at(tab, place.x, place.y)) == before) == is_reduced
}

test "a ride outlasts a reload" {
  tab = open_job("Center line")
  hold(tab, "up", 3200ms)
  tab.reload()
  tab.click("Center line")
  expect figures(tab)[0] == "28"
}

// Without its skid, the first ride would cover only 48 cells.
test "whatever is showing at a reload, the player's rides come back, and none of the foreman's" {
  set_time_limit(120s)
  detour = each("Top coat", "Free ride", "Show me", "Finish", "Help")
  tab = open_job("Double time")
  lead_to(tab, 230, 280, 4s)
  hold(tab, "space", 1400ms)
  lead_to(tab, 560, 280, 5s)
  tab.click("Top coat")
  lead_to(tab, 280, 280, 3s)
  tab.click(detour)
  wait(500ms)

  for _ in 0..2 { tab.reload() }
  expect tab.texts(css("aside h2")) == [if detour == "Free ride" { detour } else { "Top coat" }]
  expect tab.count(css("dialog")) == 0 and tab.is_visible("Show me")
  for (job, cells) in [("Double time", "84 of 180 cells"), ("Top coat", "24 of 120 cells")] {
    tab.click(job)
    expect tab.is_visible(cells)
  }

  tab.click("Free ride")
  expect tab.is_disabled("Finish")
}

test "each tab keeps its own ride of a job" {
  set_time_limit(120s)
  (first, second) = (open_job("Center line"), open_job("Center line"))
  lead_to(first, 410, 280, 4s)
  lead_to(second, 310, 280, 3s)
  for (tab, score) in [(first, "28"), (second, "14"), (first, "28")] {
    tab.reload()
    tab.click("Center line")
    expect figures(tab)[0] == score
  }
}

test "a reload returns to the job that was open, and a new tab opens on the welcome" {
  set_time_limit(120s)
  tab = open_job("Top coat")
  lead_to(tab, 280, 280, 3s)
  tab.reload()
  expect tab.is_visible(role(:heading, "Top coat")) and figures(tab)[0] == "20"
  expect not tab.is_visible("Start riding")

  // The keys work at once, Space too.
  tab.key_down("space")
  expect tab.attribute("Hold to skid", "aria-pressed") == "true"
  tab.click("Finish")
  expect tab.is_checked("Show missed and stray cells")
  expect open_tab("/").is_visible("Start riding")
}

test "a reload during the welcome shows it again, and keeps none of the foreman's ride" {
  tab = open_tab("/")
  tab.reload()
  expect tab.is_visible("Start riding")
  tab.click("Free ride")
  expect tab.is_disabled("Finish")
}

test "a tab returns to its place before it opens a link, so the link's notice is the newer" {
  tab = new_tab()
  tab.store(:session, "rides", `{"moves":{"top_coat":[]},"cut_short":["top_coat"]}`)
  tab.store(:session, "open_job", "top_coat")
  load_page(tab, "/#jo")
  expect title(tab) == "Top coat" and tab.has_text(css(".toast:first-child"), "link is damaged")
  expect tab.has_text(css(".toast:last-child"), "Your ride on “Top coat” was cut short")
}
