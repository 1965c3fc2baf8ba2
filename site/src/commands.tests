import test_tabs { BrowserTab, css, wait }
import ./helpers/opening { open_job }
import ./helpers/playing { figures, lead_to }

with test_tabs

test "holding R while pedaling starts over once, so that it's the real ride that comes back" {
  tab = open_job("Center line")
  tab.key_down("up")
  wait(3200ms)
  tab.key_down("r")
  for _ in 0..3 {
    wait(300ms)
    tab.key_repeat("r")
  }

  expect tab.count(css(".toast")) == 1
  tab.click("Bring it back")
  expect figures(tab)[0] == "28"
}

// What the page shows once a key has been pressed while pedaling, and has then repeated or not.
fn after_key(key: Str, repeats: Bool) -> Text {
  tab = open_job("Center line")
  tab.key_down("up")
  wait(3200ms)
  tab.key_down(key)
  for _ in 0..3 {
    wait(300ms)
    if repeats { tab.key_repeat(key) }
  }

  shown = tab.screen()
  tab.close()
  shown
}

test "of all the shortcuts, only Undo goes on while its key is held" {
  set_time_limit(120s)
  shortcut = keyed[each(0..keyed.size)]
  goes_on = after_key(shortcut.keys, true) != after_key(shortcut.keys, false)
  expect goes_on == (shortcut.id == :undo)
}

// Lets Z repeat for long enough to take back any of the rides below.
fn repeat_z(tab: BrowserTab) {
  for _ in 0..12 { tab.key_repeat("z") }
}

test "a held Z stops at the clean square, and a fresh one brings a ride back and no more" {
  set_time_limit(120s)
  tab = open_job("Center line")
  lead_to(tab, 600, 280, 6s)
  tab.press("r")
  lead_to(tab, 310, 280, 3s)
  expect figures(tab)[0] == "14"
  tab.key_down("z")
  repeat_z(tab)
  expect tab.is_disabled("Start over") and tab.is_enabled("Undo")
  tab.key_up("z")
  tab.key_down("z")
  expect figures(tab)[0] == "57"
  repeat_z(tab)
  expect figures(tab)[0] == "57"

  // The next press goes back as usual, and goes on while it's held.
  tab.key_up("z")
  tab.key_down("z")
  expect figures(tab)[0] == "50"
  repeat_z(tab)
  expect tab.is_disabled("Undo")
}

test "a Z that's held through Start over neither brings the ride back, nor eats it when it comes" {
  tab = open_job("Center line")
  lead_to(tab, 600, 280, 6s)
  tab.key_down("z")
  tab.click("Start over")
  repeat_z(tab)
  expect tab.is_disabled("Start over")
  tab.click("Bring it back")
  repeat_z(tab)
  expect figures(tab)[0] == "50"
}
