import test_tabs { css, wait }
import ./helpers/opening { open_job }
import ./helpers/playing { color_at, figures, hold, is_white, lead_to }

with test_tabs

test "three of the seven dashes score 42, and all seven score 100" {
  tab = open_job("Center line")
  expect figures(tab) == ["0", "0%", "0"] and tab.is_disabled("Undo")
  lead_to(tab, 510, 280, 6s)
  expect figures(tab) == ["42", "42%", "0"] and tab.is_visible("48 of 112 cells")
  expect tab.attribute(css(".score .stars"), "aria-label") == "0 stars"
  lead_to(tab, 890, 280, 6s)
  expect figures(tab) == ["100", "100%", "0"]
  expect tab.attribute(css(".score .stars"), "aria-label") == "3 stars"
}

// The eighth dash falls on about 10 by 4 cells, and 40 / 4 of 112 cells is 8 points.
test "riding on past the last guide costs points, and Undo wins them back" {
  tab = open_job("Center line")
  hold(tab, "up", 9s)
  expect figures(tab) == ["92", "100%", "−8"]
  expect any count in 36..=40 { tab.is_visible("{count} cells") }
  tab.press("z")
  expect figures(tab) == ["100", "100%", "0"]
}

test "Undo takes a dash off the road, and puts its paint back on the tire" {
  tab = open_job("Center line")
  lead_to(tab, 410, 280, 5s)
  expect figures(tab)[0] == "28"
  for _ in 0..2 { tab.click("Undo") }
  wait(200ms)
  expect figures(tab)[0] == "14" and not is_white(color_at(tab, 352, 283))
  lead_to(tab, 890, 280, 8s)
  expect figures(tab)[0] == "100"
}

test "a ride waits while the player looks at another job" {
  tab = open_job("Center line")
  lead_to(tab, 410, 280, 5s)
  tab.click("Top coat")
  expect figures(tab)[0] == "0"
  tab.click("Center line")
  expect figures(tab)[0] == "28"
}

test "a skid of half a turn fills in Double time, by the key or by the button" {
  set_time_limit(120s)
  by_key = each(true, false)
  tab = open_job("Double time")
  lead_to(tab, 230, 280, 4s)
  if by_key {
    hold(tab, "space", 1400ms)
  } else {
    tab.hover("Hold to skid")
    tab.pointer_down()
    wait(1400ms)
    tab.pointer_up()
  }

  lead_to(tab, 945, 280, 8s)
  expect figures(tab) == ["100", "100%", "0"]
}

// Without its skid, this ride would print only every other dash.
test "a skid outlasts Undo, another job, the foreman, Start over and a look at the print" {
  set_time_limit(120s)
  tab = open_job("Double time")
  lead_to(tab, 230, 280, 4s)
  hold(tab, "space", 1400ms)
  lead_to(tab, 620, 280, 5s)
  tab.press("z")
  expect tab.is_visible("84 of 180 cells")
  for (leave, come_back) in [
    ("Top coat", "Double time"),
    ("Show me", "My turn"),
    ("Start over", "Bring it back"),
    ("Finish", "Keep riding"),
  ] {
    tab.click(leave)
    tab.click(come_back)
    expect tab.is_visible("84 of 180 cells")
  }

  lead_to(tab, 945, 280, 5s)
  expect figures(tab) == ["100", "100%", "0"]
}

// A dash has 16 cells. The front wheel stops at 544, in the fifth column of the fourth dash.
test "two Undos go back just one turn of the wheel" {
  tab = open_job("Center line")
  lead_to(tab, 553, 280, 7s)
  for cells in [58, 42, 26] {
    expect tab.is_visible("{cells} of 112 cells")
    for _ in 0..2 { tab.press("z") }
  }
}
