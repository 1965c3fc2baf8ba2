import test_tabs { BrowserTab, css, open_blank_tab, role, wait }
import ./playing { color_at, figures, is_white, lead_to, open_job }

with test_tabs

fn counts(tab: BrowserTab) -> List<Text> { tab.texts(css(".counts li")) }

test "the workshop follows Free ride, and begins empty, with no score" {
  tab = open_job("Workshop")
  expect tab.texts(css("nav button"))[7..] == ["Free ride", "Workshop"]
  expect counts(tab) == ["0 painted cells", "0 moves"] and figures(tab).is_empty()
  lead_to(tab, 600, 280, 8s)
  expect counts(tab)[0] == "0 painted cells" and counts(tab)[1] != "0 moves"
  tab.press("f")
  expect not tab.is_visible(role(:dialog, "Your print"))
}

test "the layout outlasts a reload, as the ride does" {
  set_time_limit(120s)
  tab = open_blank_tab()
  tab.store(:session, "layout", `{"puddles":[{"paint":"white","breadth":"small","x":160,"y":280}]}`)
  tab.visit("/")
  tab.set_frame_rate(10)
  tab.click("Workshop")
  lead_to(tab, 600, 280, 8s)
  tab.reload()
  wait(200ms)
  expect counts(tab)[0] == "160 painted cells" and is_white(color_at(tab, 160, 285))
}
