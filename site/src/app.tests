import test_tabs { TestColor, wait }
import ./playing { color_at, hold, is_dark, is_white, open_job, point_to }

with test_tabs

test "each job has its own spills" {
  tab = open_job("Center line")
  expect color_at(tab, 160, 285) == TestColor { r: 246, g: 243, b: 232, a: 255 }
  tab.click("Double time")
  wait(200ms)
  expect color_at(tab, 144, 285) == TestColor { r: 255, g: 200, b: 40, a: 255 }
}

test "pedaling through the spill prints fading dashes, a turn of the wheel apart" {
  tab = open_job("Center line")
  expect is_dark(color_at(tab, 256, 282))
  hold(tab, "up", 7800ms)
  expect is_white(color_at(tab, 256, 282)) and is_white(color_at(tab, 352, 282))
  expect is_dark(color_at(tab, 304, 282)) and is_dark(color_at(tab, 256, 290))
  expect color_at(tab, 256, 282).r > color_at(tab, 736, 282).r + 30
}

test "the bicycle follows the pointer only while it's pressed" {
  tab = open_job("Center line")
  point_to(tab, 600, 280)
  wait(4s)
  expect is_dark(color_at(tab, 256, 282))
  tab.pointer_down()
  wait(3s)
  tab.pointer_up()
  wait(3s)
  expect is_white(color_at(tab, 256, 282)) and is_dark(color_at(tab, 448, 282))
}

test "rails show where the next dash will fall, and a hovering mouse moves them without steering" {
  tab = open_job("Center line")
  expect is_white(color_at(tab, 256, 289)) and is_dark(color_at(tab, 304, 289))
  point_to(tab, 400, 100)
  wait(200ms)
  expect is_dark(color_at(tab, 256, 289))
  hold(tab, "up", 3s)
  expect is_white(color_at(tab, 256, 282))
}
