import test_tabs { TestColor, css, open_blank_tab, role, wait }
import ./playing { canvas, color_at, figures, hold, is_dark, is_white, open_job, point_to }

with test_tabs

test "each job has its own spills" {
  tab = open_job("Center line")
  expect color_at(tab, 160, 285) == TestColor { r: 246, g: 243, b: 232, a: 255 }
  tab.click("Double time")
  wait(200ms)
  expect color_at(tab, 144, 285) == TestColor { r: 255, g: 200, b: 40, a: 255 }
}

test "pedaling through the spill prints fading dashes, a turn of the wheel apart" {
  tab = open_job("Center line")
  expect is_dark(color_at(tab, 256, 282))
  hold(tab, "up", 7800ms)
  expect is_white(color_at(tab, 256, 282)) and is_white(color_at(tab, 352, 282))
  expect is_dark(color_at(tab, 304, 282)) and is_dark(color_at(tab, 256, 290))
  expect color_at(tab, 256, 282).r > color_at(tab, 736, 282).r + 30
}

test "the bicycle follows the pointer only while it's pressed" {
  tab = open_job("Center line")
  point_to(tab, 600, 280)
  wait(4s)
  expect is_dark(color_at(tab, 256, 282))
  tab.pointer_down()
  wait(3s)
  tab.pointer_up()
  wait(3s)
  expect is_white(color_at(tab, 256, 282)) and is_dark(color_at(tab, 448, 282))
}

test "rails show where the next dash will fall, and a hovering mouse moves them without steering" {
  tab = open_job("Center line")
  expect is_white(color_at(tab, 256, 289)) and is_dark(color_at(tab, 304, 289))
  point_to(tab, 400, 100)
  wait(200ms)
  expect is_dark(color_at(tab, 256, 289))
  hold(tab, "up", 3s)
  expect is_white(color_at(tab, 256, 282))
}

test "on a phone the square is turned upright, and one finger leads while another skids" {
  tab = open_blank_tab()
  tab.add_touch_screen()
  tab.resize(390, 800)
  tab.visit("/")
  tab.set_frame_rate(10)
  tab.tap("Center line")
  expect not tab.overflows_horizontally(css("html"))
  box = tab.bounding_box(canvas)
  expect box.height > box.width

  // East is now down the screen. The middle of the square is past the third dash.
  tab.finger_down(canvas, box.width / 2.0, box.height / 2.0)
  wait(1s)
  tab.finger_down("Hold to skid", 20, 20, finger: 2)
  expect tab.attribute("Hold to skid", "aria-pressed") == "true"
  tab.finger_up(finger: 2)
  wait(5s)
  expect figures(tab)[1] == "42%" and tab.attribute("Hold to skid", "aria-pressed") == "false"
}

test "a touch that's canceled stops the bicycle" {
  tab = open_job("Center line")
  box = tab.bounding_box(canvas)
  tab.finger_down(canvas, box.width * 0.9, box.height / 2.0)
  wait(2200ms)
  tab.cancel_touch()
  wait(3s)
  expect figures(tab)[0] == "14"
}

test "leaving the window lets go of the keys" {
  tab = open_job("Center line")
  tab.key_down("up")
  wait(2200ms)
  tab.hide()
  tab.show()
  wait(3s)
  expect figures(tab)[0] == "14"
}

test "Space presses a button that has the focus, and doesn't skid" {
  tab = open_job("Center line")
  tab.press_in("Top coat", "space")
  expect tab.is_visible(role(:heading, "Top coat")) and tab.is_disabled("Undo")
}

test "random clicks and keys don't break the page" {
  set_time_limit(120s)
  open_job("Center line").run_random_steps(30)
}
