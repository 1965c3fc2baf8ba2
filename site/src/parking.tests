import test_tabs { open_blank_tab }
import ./playing { figures, hold, open_job }

with test_tabs

test "if the rides can't be saved, the player is told, and still has them" {
  tab = open_job("Center line")
  tab.set_storage_full(true)
  hold(tab, "up", 3200ms)
  tab.hide()
  tab.show()
  expect tab.is_visible("This browser couldn't save your rides, so a reload would set them back.")
  tab.click("Top coat")
  tab.click("Center line")
  expect figures(tab)[0] == "28"
}

test "saved rides are read if they can be, and otherwise the square is clean" {
  set_time_limit(120s)
  (saved, has_ride) = each(
    (`{"moves":{"dropped_job":[],"center_line":[{"heading":0.5,"is_skidding":true}]}}`, true),
    (`{"moves":{"center_line":[{"heading":1e999}]}}`, false),
    (`{"moves":{"center_li`, false),
  )
  tab = open_blank_tab()
  tab.store(:session, "rides", saved)
  tab.visit("/")
  tab.click("Center line")
  expect tab.is_enabled("Undo") == has_ride
}
