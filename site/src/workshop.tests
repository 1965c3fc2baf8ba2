import test_tabs { BrowserTab, TestColor, css, role, wait }
import ./helpers/opening { open_job, open_on_phone, ride_dashes }
import ./helpers/playing {
  add_puddle, canvas, color_at, counts, drag_on_square, figures, hold, is_dark, is_white, lead_to,
  point_to,
}

with test_tabs

// How many puddles there are, and the selected one.
fn status(tab: BrowserTab) -> List<Text> { tab.texts(css(".puddle-tools p span")) }

test "the workshop follows Free ride, and begins empty, with no score" {
  tab = open_job("Workshop")
  expect tab.texts(css("nav button"))[7..] == ["Free ride", "Workshop"]
  expect counts(tab) == ["0 painted cells", "0 moves"] and figures(tab).is_empty()
  expect status(tab) == ["0 of 12 puddles"]
  tab.click("Ride")
  lead_to(tab, 600, 280, 8s)
  expect counts(tab) == ["0 painted cells", "251 moves"]
  tab.press("f")
  expect not tab.is_visible(role(:dialog, "Your print"))
}

test "the layout outlasts a reload, as the ride does" {
  set_time_limit(120s)
  tab = ride_dashes(600)
  for work in ["Ride", "Lay out"] {
    tab.click(work)
    tab.reload()
    wait(200ms)
    expect counts(tab)[0] == "160 painted cells" and is_white(color_at(tab, 160, 285))
    expect tab.attribute(work, "aria-pressed") == "true"
  }

  expect status(tab) == ["1 of 12 puddles", "White 40 at (160, 280)"]
}

test "dashes follow a puddle that's moved, and a swept ride comes back onto the present layout" {
  set_time_limit(120s)
  tab = ride_dashes(600)
  tab.click("Lay out")
  drag_on_square(tab, (160, 280), (258, 277))
  wait(200ms)
  expect status(tab)[1] == "White 40 at (256, 280)" and counts(tab)[0] == "126 painted cells"
  expect is_dark(color_at(tab, 160, 285)) and is_white(color_at(tab, 256, 294))
  tab.click("Start over")
  drag_on_square(tab, (256, 280), (160, 280))
  expect counts(tab) == ["0 painted cells", "0 moves"] and tab.is_disabled("Undo")
  tab.click("Ride")
  tab.click("Undo")
  expect counts(tab)[0] == "160 painted cells"
  tab.click("Lay out")
  tab.click("Remove the puddle")
  wait(200ms)
  expect counts(tab) == ["0 painted cells", "251 moves"] and is_dark(color_at(tab, 256, 282))
}

test "a notice brings a ride back onto the present layout too, even from another job" {
  set_time_limit(120s)
  tab = ride_dashes(600)
  tab.click("Start over")
  tab.click("Lay out")
  drag_on_square(tab, (160, 280), (256, 280))
  tab.click("Top coat")
  tab.click("Bring it back")
  expect counts(tab)[0] == "126 painted cells"
}

test "the last puddle that's added shows on top, even after the other is moved" {
  tab = open_job("Workshop")
  add_puddle(tab, "White", 80, 160, 280)
  add_puddle(tab, "Red", 40, 160, 280)
  drag_on_square(tab, (160, 310), (168, 310))
  wait(200ms)
  expect status(tab) == ["2 of 12 puddles", "White 80 at (168, 280)"]
  expect color_at(tab, 160, 285) == TestColor { r: 255, g: 95, b: 92, a: 255 }
  expect is_white(color_at(tab, 168, 310))
}

test "a 13th puddle is refused, by the pointer or by the button" {
  set_time_limit(120s)
  tab = open_job("Workshop")
  for _ in 0..12 { tab.click("Add a puddle") }
  expect tab.count(css(".toast")) == 0
  tab.click("Add a puddle")
  drag_on_square(tab, (480, 100), (480, 140))
  expect status(tab) == ["12 of 12 puddles", "White 40 at (864, 280)"]
  expect tab.is_visible("There's room for only 12 puddles. Remove one first.")
}

test "the keyboard alone adds, chooses, moves and removes puddles, and doesn't ride" {
  tab = open_job("Workshop")
  for control in ["Add a puddle", "Water", "160 across", "Add a puddle"] {
    tab.press_in(control, "enter")
  }

  for key in ["right", "down", "down", "shift+left"] { tab.press(key) }
  expect status(tab) == ["2 of 12 puddles", "Water 160 at (192, 296)"]
  for _ in 0..7 { tab.press("shift+up") }
  expect status(tab)[1] == "Water 160 at (192, 80)"
  tab.press_in("Next puddle", "space")
  expect status(tab)[1] == "White 40 at (160, 280)"
  tab.press("delete")
  expect status(tab) == ["1 of 12 puddles", "Water 160 at (192, 80)"]
  tab.focus(canvas)
  for key in ["w", "space"] { hold(tab, key, 500ms) }
  expect counts(tab)[1] == "0 moves"
  tab.press_in("Ride", "enter")
  hold(tab, "up", 500ms)
  tab.press("delete")
  tab.click("Lay out")
  expect counts(tab)[1] != "0 moves" and status(tab)[1] == "Water 160 at (192, 80)"
}

test "on an upright phone, a finger adds and drags a puddle, and an arrow goes as it points" {
  tab = open_on_phone("Workshop", 390, 800)
  box = tab.bounding_box(canvas)
  (x, scale) = (box.width / 2.0, box.height / 1056.0)
  tab.finger_down(canvas, x, 208.0 * scale)
  tab.finger_up()
  expect status(tab) == ["1 of 12 puddles", "White 40 at (160, 280)"]

  // The puddle is only 14 pixels across, so a near miss takes it too.
  tab.finger_down(canvas, x + 12.0, 208.0 * scale)
  tab.finger_move(canvas, x + 12.0, 304.0 * scale)
  tab.finger_up()
  expect status(tab) == ["1 of 12 puddles", "White 40 at (256, 280)"]
  for key in ["down", "left"] { tab.press(key) }
  expect status(tab)[1] == "White 40 at (264, 288)"
}

test "a drag that's still held moves nothing once another job is open" {
  tab = open_job("Workshop")
  point_to(tab, 160, 280)
  tab.pointer_down()
  tab.press_in("Top coat", "enter")
  point_to(tab, 400, 100)
  tab.pointer_up()
  tab.click("Workshop")
  expect status(tab) == ["1 of 12 puddles", "White 40 at (160, 280)"]
}

test "Add takes the first free place, Remove rings the newest, and so does a reload" {
  set_time_limit(120s)
  tab = open_job("Workshop")
  for (paint, x) in [("White", 160), ("Yellow", 224), ("Blue", 288)] {
    tab.click(paint)
    tab.click("Add a puddle")
    expect status(tab)[1] == "{paint} 40 at ({x}, 280)"
  }

  for (control, count, ringed) in [
    ("Next puddle", 3, "White 40 at (160, 280)"),
    ("Remove the puddle", 2, "Blue 40 at (288, 280)"),
    ("Add a puddle", 3, "Blue 40 at (160, 280)"),
    ("Next puddle", 3, "Yellow 40 at (224, 280)"),
  ] {
    tab.click(control)
    expect status(tab) == ["{count} of 12 puddles", ringed]
  }

  expect status(open_job("Workshop")) == ["0 of 12 puddles"]
  tab.reload()
  expect status(tab) == ["3 of 12 puddles", "Blue 40 at (160, 280)"]
}

test "the right mouse button adds no puddle" {
  tab = open_job("Workshop")
  point_to(tab, 600, 280)
  tab.right_click(canvas)
  expect status(tab) == ["0 of 12 puddles"]
  drag_on_square(tab, (600, 280), (600, 280))
  expect status(tab) == ["1 of 12 puddles", "White 40 at (600, 280)"]
}
