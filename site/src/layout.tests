import test_tabs { css, wait }
import ./playing { hold, open_job }

with test_tabs

test "the notice after Start over leaves the skid button clear" {
  tab = open_job("Double time")
  hold(tab, "up", 500ms)
  tab.click("Start over")
  wait(500ms)
  notice = tab.bounding_box(css(".toast"))
  expect notice.y + notice.height <= tab.bounding_box("Hold to skid").y
}

test "a small phone on its side shows the whole width of the page" {
  tab = open_job("Center line")
  tab.resize(568, 320)
  expect not tab.overflows_horizontally(css("html"))
}
