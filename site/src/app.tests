import test_tabs { BrowserTab, TestColor, css, role, wait }
import ./helpers/opening { open_job, open_on_phone }
import ./helpers/playing {
  canvas, color_at, counts, figures, has_vest_near, hold, is_dark, is_white, lead_to, point_to,
}

with test_tabs

test "each job has its own spills" {
  tab = open_job("Center line")
  expect color_at(tab, 160, 285) == TestColor { r: 246, g: 243, b: 232, a: 255 }
  tab.click("Double time")
  wait(200ms)
  expect color_at(tab, 144, 285) == TestColor { r: 255, g: 200, b: 40, a: 255 }
}

test "pedaling through the spill prints fading dashes, a turn of the wheel apart" {
  tab = open_job("Center line")
  expect is_dark(color_at(tab, 256, 282))
  hold(tab, "up", 7800ms)
  expect is_white(color_at(tab, 256, 282)) and is_white(color_at(tab, 352, 282))
  expect is_dark(color_at(tab, 304, 282)) and is_dark(color_at(tab, 256, 290))
  expect color_at(tab, 256, 282).r > color_at(tab, 736, 282).r + 30
}

test "the bicycle follows the pointer only while it's pressed" {
  tab = open_job("Center line")
  point_to(tab, 600, 280)
  wait(4s)
  expect is_dark(color_at(tab, 256, 282))
  tab.pointer_down()
  wait(3s)
  tab.pointer_up()
  wait(3s)
  expect is_white(color_at(tab, 256, 282)) and is_dark(color_at(tab, 448, 282))
}

test "rails show where the next dash will fall, and a hovering mouse moves them without steering" {
  tab = open_job("Center line")
  expect is_white(color_at(tab, 256, 289)) and is_dark(color_at(tab, 304, 289))
  point_to(tab, 400, 100)
  wait(200ms)
  expect is_dark(color_at(tab, 256, 289))
  hold(tab, "up", 3s)
  expect is_white(color_at(tab, 256, 282))
}

test "on a phone the square is turned upright, and one finger leads while another skids" {
  tab = open_on_phone("Center line", 390, 800)
  expect not tab.overflows_horizontally(css("html"))
  box = tab.bounding_box(canvas)
  expect box.height > box.width

  // East is now down the screen. The middle of the square is past the third dash.
  tab.finger_down(canvas, box.width / 2.0, box.height / 2.0)
  wait(1s)
  tab.finger_down("Hold to skid", 20, 20, finger: 2)
  expect tab.attribute("Hold to skid", "aria-pressed") == "true"
  tab.finger_up(finger: 2)
  wait(5s)
  expect figures(tab)[1] == "42%" and tab.attribute("Hold to skid", "aria-pressed") == "false"
}

test "a touch that's canceled stops the bicycle" {
  tab = open_job("Center line")
  box = tab.bounding_box(canvas)
  tab.finger_down(canvas, box.width * 0.9, box.height / 2.0)
  wait(2200ms)
  tab.cancel_touch()
  wait(3s)
  expect figures(tab)[0] == "14"
}

test "leaving the window lets go of the keys" {
  tab = open_job("Center line")
  tab.key_down("up")
  wait(2200ms)
  tab.hide()
  tab.show()
  wait(3s)
  expect figures(tab)[0] == "14"
}

test "Space presses a button that has the focus, and doesn't skid" {
  tab = open_job("Center line")
  tab.press_in("Top coat", "space")
  expect tab.is_visible(role(:heading, "Top coat")) and tab.is_disabled("Undo")
}

test "random clicks and keys don't break the page" {
  set_time_limit(120s)
  open_job("Center line").run_random_steps(30)
}

test "the arrow keys and their letters steer the front wheel" {
  set_time_limit(120s)
  (key, side) = each(("left", -1.0), ("a", -1.0), ("right", 1.0), ("d", 1.0))
  tab = open_job("Center line")
  hold(tab, key, 2s)
  hold(tab, "up", 1500ms)

  // Full lock is 68 degrees, and the rider is some 30 behind the wheel, which has gone about 140.
  expect has_vest_near(tab, 130, 280.0 + 104.0 * side)
}

test "the down arrow pedals slowly" {
  tab = open_job("Center line")
  hold(tab, "down", 6s)
  expect figures(tab)[0] == "14"
}

test "from above, a wet patch shows only once it has come round to the top of the wheel" {
  tab = open_job("Center line")
  lead_to(tab, 218, 280, 4s)
  expect is_white(color_at(tab, 214, 283))
  lead_to(tab, 266, 280, 3s)
  expect is_dark(color_at(tab, 262, 283))
}

test "a dash that's printed over shows its top color" {
  tab = open_job("Top coat")
  tab.click("Show me")
  wait(4s)
  expect color_at(tab, 504, 282).r > color_at(tab, 504, 282).g + 60
  wait(5s)
  expect is_white(color_at(tab, 520, 282)) and color_at(tab, 408, 282).g < 130
}

test "W pedals, S pedals slowly, and R starts over" {
  tab = open_job("Center line")
  hold(tab, "w", 3200ms)
  expect figures(tab)[0] == "28"
  tab.press("r")
  expect figures(tab)[0] == "0"
  hold(tab, "s", 6s)
  expect figures(tab)[0] == "14"
}

test "the bicycle follows a pointer that's dragged" {
  tab = open_job("Center line")
  point_to(tab, 310, 280)
  tab.pointer_down()
  wait(3s)
  expect figures(tab)[0] == "14"
  point_to(tab, 410, 280)
  wait(2s)
  expect figures(tab)[0] == "28"
}

// One frame of steering turns the wheel by under four degrees, which pedaling straightens again.
test "after a tap on the steering, the rails are still round the dash that's then printed" {
  tab = open_job("Center line")
  hold(tab, "right", 100ms)
  expect is_white(color_at(tab, 352, 271)) or is_white(color_at(tab, 352, 272))
  hold(tab, "up", 3600ms)
  expect is_white(color_at(tab, 352, 282))
}

// There and back, this ride makes over 2,000 marks.
test "after a long ride, Undo uncovers the color that was under the last dash" {
  set_time_limit(120s)
  tab = open_job("Top coat")
  lead_to(tab, 790, 280, 8s)
  for (x, y) in [(870.0, 220.0), (900.0, 300.0), (830.0, 310.0), (770.0, 280.0)] {
    lead_to(tab, x, y, 2s)
  }

  lead_to(tab, 100, 280, 8s)
  expect color_at(tab, 218, 282).g > 150
  for _ in 0..5 { tab.press("z") }
  wait(200ms)
  expect color_at(tab, 218, 282).r > 200 and color_at(tab, 218, 282).g < 130
}

test "a pointer that's held just behind the bicycle doesn't make it circle for ever" {
  set_time_limit(120s)
  tab = open_job("Center line")
  point_to(tab, 60, 280)
  tab.pointer_down()
  wait(10s)
  stopped = picture_round_start(tab)
  expect tab.is_enabled("Undo")
  for _ in 0..3 {
    wait(1700ms)
    expect picture_round_start(tab) == stopped
  }
}

fn picture_round_start(tab: BrowserTab) -> List<TestColor> {
  List.filled_by(49, i => color_at(tab, 20.0 + 15.0 * F64(i % 7), 235.0 + 15.0 * F64(i / 7)))
}

test "led along the curb and then back, the bicycle turns round and rides there" {
  set_time_limit(120s)
  tab = open_job("Center line")
  lead_to(tab, 700, 540, 9s)
  lead_to(tab, 100, 540, 12s)

  // The rider is some 30 behind the front wheel, which comes in from a little above.
  expect has_vest_near(tab, 138, 535)
}

fn moves_made(tab: BrowserTab) -> Int {
  counts(tab)[1].cut(' ').0.to_int() else panic("it begins with a number")
}

test "a slow pedal or a skid rides on past a pointer that had stopped the bicycle" {
  set_time_limit(120s)
  key = each("down", "space")
  tab = open_job("Workshop")
  tab.click("Ride")
  point_to(tab, 60, 280)
  tab.pointer_down()
  wait(10s)
  stopped = moves_made(tab)
  wait(2s)
  expect stopped > 0 and moves_made(tab) == stopped

  tab.key_down(key)
  for _ in 0..15 {
    before = moves_made(tab)
    wait(1s)
    expect 16 <= moves_made(tab) - before <= 20
  }

  // A lap of the tightest turn is about 155 moves.
  tab.key_up(key)
  let_go = moves_made(tab)
  wait(10s)
  stopped_again = moves_made(tab)
  wait(3s)
  expect stopped_again - let_go <= 155 and moves_made(tab) == stopped_again
}

// A Mac never reports a key that's let go while Command is down.
test "pressing Command lets go of the pedals" {
  tab = open_job("Center line")
  tab.key_down("up")
  wait(2200ms)
  tab.press("meta")
  wait(3s)
  expect figures(tab)[0] == "14"
}
