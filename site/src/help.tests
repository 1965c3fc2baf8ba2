import test_tabs { role, wait }
import ./playing { figures, open_job }

with test_tabs

test "opening the help lets go of the pedals" {
  tab = open_job("Center line")
  tab.key_down("up")
  wait(2200ms)
  tab.press("?")
  wait(3s)
  expect tab.is_visible(role(:dialog, "How to play"))
  tab.click("Got it")
  expect not tab.is_visible(role(:dialog, "How to play")) and figures(tab)[0] == "14"
}
