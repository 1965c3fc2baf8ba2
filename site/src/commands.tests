import test_tabs { css, wait }
import ./playing { figures, open_job }

with test_tabs

test "holding R while pedaling starts over once, so that it's the real ride that comes back" {
  tab = open_job("Center line")
  tab.key_down("up")
  wait(3200ms)
  tab.key_down("r")
  for _ in 0..3 {
    wait(300ms)
    tab.key_repeat("r")
  }

  expect tab.count(css(".toast")) == 1
  tab.click("Bring it back")
  expect figures(tab)[0] == "28"
}

// What the page shows once a key has been pressed while pedaling, and has then repeated or not.
fn after_key(key: Str, repeats: Bool) -> Text {
  tab = open_job("Center line")
  tab.key_down("up")
  wait(3200ms)
  tab.key_down(key)
  for _ in 0..3 {
    wait(300ms)
    if repeats { tab.key_repeat(key) }
  }

  shown = tab.screen()
  tab.close()
  shown
}

test "of all the shortcuts, only Undo goes on while its key is held" {
  set_time_limit(120s)
  shortcut = keyed[each(0..keyed.size)]
  goes_on = after_key(shortcut.keys, true) != after_key(shortcut.keys, false)
  expect goes_on == (shortcut.id == :undo)
}
