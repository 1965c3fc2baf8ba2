import test_tabs { css, wait }
import ./playing { figures, open_job }

with test_tabs

test "holding R while pedaling starts over once, so that it's the real ride that comes back" {
  tab = open_job("Center line")
  tab.key_down("up")
  wait(3200ms)
  tab.key_down("r")
  for _ in 0..3 {
    wait(300ms)
    tab.key_repeat("r")
  }

  expect tab.count(css(".toast")) == 1
  tab.click("Bring it back")
  expect figures(tab)[0] == "28"
}
