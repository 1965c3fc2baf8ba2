import test_tabs { TestColor, wait }
import ./playing { color_at, hold, is_dark, is_white, open_job, point_to }

with test_tabs

test "each job has its own spills" {
  tab = open_job("Center line")
  expect color_at(tab, 160, 280) == TestColor { r: 246, g: 243, b: 232, a: 255 }
  tab.click("Double time")
  wait(200ms)
  expect color_at(tab, 144, 280) == TestColor { r: 255, g: 200, b: 40, a: 255 }
}

test "pedaling through the spill prints fading dashes, a turn of the wheel apart" {
  tab = open_job("Center line")
  expect is_dark(color_at(tab, 256, 281))
  hold(tab, "up", 7800ms)
  expect is_white(color_at(tab, 256, 281)) and is_white(color_at(tab, 352, 281))
  expect is_dark(color_at(tab, 304, 281)) and is_dark(color_at(tab, 256, 290))
  expect color_at(tab, 256, 281).r > color_at(tab, 736, 281).r + 30
}

test "the bicycle follows the pointer only while it's pressed" {
  tab = open_job("Center line")
  point_to(tab, 600, 280)
  wait(4s)
  expect is_dark(color_at(tab, 256, 281))
  tab.pointer_down()
  wait(3s)
  tab.pointer_up()
  wait(3s)
  expect is_white(color_at(tab, 256, 281)) and is_dark(color_at(tab, 448, 281))
}
