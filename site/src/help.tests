import test_tabs { role, wait }
import ./helpers/opening { open_job }
import ./helpers/playing { figures }

with test_tabs

test "opening the help lets go of the pedals" {
  tab = open_job("Center line")
  tab.key_down("up")
  wait(2200ms)
  tab.press("?")
  wait(3s)
  expect tab.is_visible(role(:dialog, "How to play"))
  tab.click("Got it")
  expect not tab.is_visible(role(:dialog, "How to play")) and figures(tab)[0] == "14"
}

test "the help says how strays are charged, rounding and all" {
  tab = open_job("Center line")
  tab.click("Help")
  expect tab.is_visible(
    "The score is the percentage covered, less the cost of strays. 4 stray cells cost what one covered cell earns, but both figures are rounded down."
  )

  tab.press("escape")
  expect not tab.is_visible(role(:dialog, "How to play"))
}

test "the help says that Undo brings back a swept ride" {
  tab = open_job("Center line")
  tab.click("Help")
  expect tab.is_visible(
    "On a clean square, Undo brings back the ride that was last swept from this job."
  )
}

test "the help explains the workshop and links, with their limits" {
  tab = open_job("Workshop")
  tab.press("?")
  for words in [
    "room for 12",
    "up to 30 characters",
    "40 painted cells",
    "2,400 moves",
    "up to 30 jobs",
    "Copy link",
  ] {
    expect tab.has_text(role(:dialog, "How to play"), words)
  }
}

test "the help says that a job's guides are narrower than the paint" {
  tab = open_job("Workshop")
  tab.click("Help")
  expect tab.is_visible("A job's guides are a little narrower than the paint.")
}
