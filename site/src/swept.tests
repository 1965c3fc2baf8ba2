import test_tabs { BrowserTab, css, wait }
import ./playing { color_at, figures, is_white, lead_to, open_job }

with test_tabs

test "a minute after Start over, Undo brings the ride back whole, on its own job alone" {
  set_time_limit(120s)
  tab = open_job("Center line")
  lead_to(tab, 600, 280, 6s)
  tab.click("Start over")
  wait(1m)
  expect not tab.is_visible("Bring it back")
  tab.click("Top coat")
  expect tab.is_disabled("Undo")
  tab.click("Center line")
  tab.click("Undo")
  wait(200ms)
  expect figures(tab)[0] == "57" and is_white(color_at(tab, 256, 282))
  expect tab.texts(css(".tires span")) == ["Rear: white", "Front: white"]
  tab.click("Undo")
  expect figures(tab)[0] == "50"
}

fn undo_until_clean(tab: BrowserTab) {
  while tab.is_enabled("Start over") { tab.click("Undo") }
}

test "swept rides come back newest first, each once, and their notices go" {
  set_time_limit(120s)
  tab = open_job("Center line")
  lead_to(tab, 600, 280, 6s)
  tab.click("Start over")
  lead_to(tab, 410, 280, 6s)
  tab.click("Start over")
  expect tab.count(css(".toast")) == 1
  tab.click("Undo")
  expect figures(tab)[0] == "28" and tab.count(css(".toast")) == 0
  undo_until_clean(tab)
  tab.click("Undo")
  expect figures(tab)[0] == "57"
  undo_until_clean(tab)
  expect tab.is_disabled("Undo")
}

test "a swept ride stays away while the foreman rides, and is gone after a reload" {
  tab = open_job("Center line")
  lead_to(tab, 310, 280, 3s)
  tab.click("Start over")
  tab.click("Show me")
  expect tab.is_disabled("Undo")
  tab.click("My turn")
  expect tab.is_enabled("Undo")
  tab.reload()
  tab.click("Center line")
  expect tab.is_disabled("Undo")
}
