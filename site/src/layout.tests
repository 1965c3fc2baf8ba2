import test_tabs { css, wait }
import ./playing { hold, open_job }

with test_tabs

test "at any size, the page fits the window's width, and a notice covers no button" {
  set_time_limit(120s)
  tab = open_job("Double time")
  for (width, height) in [
    (320, 568),
    (390, 800),
    (512, 288),
    (568, 320),
    (844, 390),
    (768, 1024),
    (1024, 768),
    (1024, 1366),
    (1280, 800),
    (1920, 1080),
  ] {
    tab.resize(width, height)
    expect not tab.overflows_horizontally(css("html"))
    hold(tab, "up", 300ms)
    tab.click("Start over")
    wait(300ms)
    notice = tab.bounding_box(css(".toast"))
    expect notice.y >= 0.0 and notice.y + notice.height <= F64(height)
    for button in tab.bounding_boxes(css("nav button, main button")) {
      expect not button.overlaps(notice)
    }

    tab.click("Dismiss")
  }
}
