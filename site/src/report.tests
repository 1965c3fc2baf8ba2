import test_tabs { BrowserTab, TestColor, becomes_true, css, open_tab, role, wait }
import ./helpers/opening { open_job, open_welcome }
import ./helpers/playing { figures, hold, is_dark, is_white, lead_to, missed, print_color, title }

with test_tabs

fn first_jobs_stars(tab: BrowserTab) -> Text? {
  tab.attribute(css("nav button:first-child .stars"), "aria-label")
}

test "the print shows the ride, its score, and the cells that it missed" {
  tab = open_job("Center line")
  expect tab.is_disabled("Finish")
  lead_to(tab, 600, 280, 6s)
  tab.click("Finish")
  expect tab.is_visible("It will do.")
  expect tab.texts(css(".report .score strong, .report dd")) == ["57", "57%", "0"]
  expect is_white(print_color(tab, 258, 282)) and is_dark(print_color(tab, 642, 282))
  tab.click("Show missed and stray cells")
  expect is_white(print_color(tab, 258, 282))
  expect print_color(tab, 642, 282) == missed
  tab.click("Save the print")
  expect becomes_true(5s, () => tab.downloads().size == 1)
  expect tab.downloads()[0].name == "wet-paint-center-line.png"
  expect tab.downloads()[0].body[1..4] == "PNG".bytes
}

test "the best score outlasts a worse ride and a reload" {
  tab = open_job("Center line")
  lead_to(tab, 790, 280, 8s)
  tab.press("f")
  expect tab.is_visible("Your best is 85.")
  tab.click("Keep riding")
  for _ in 0..4 { tab.press("z") }
  tab.press("f")
  expect tab.texts(css(".report .score strong")) == ["57"] and tab.is_visible("Your best is 85.")
  tab.reload()
  expect first_jobs_stars(tab) == "2 stars"
  other = open_tab("/")
  other.click("Start riding")
  expect other.is_visible(role(:heading, "There and back"))
}

test "finishing while pedaling stops the bicycle, and Escape gives it back standing still" {
  tab = open_job("Center line")
  tab.key_down("up")
  wait(2200ms)
  tab.press("f")
  tab.key_up("up")
  tab.press("escape")
  wait(3s)
  expect figures(tab)[0] == "14" and tab.is_focused(css("#board"))
  tab.press("f")
  tab.click("Next: There and back")
  expect figures(tab) == ["0", "0%", "0"] and tab.is_visible("0 of 176 cells")
}

test "a free ride makes a print, and saves no score" {
  tab = open_job("Free ride")
  hold(tab, "up", 1s)
  tab.click("Finish")
  expect tab.is_visible("One of a kind.") and tab.stored(:local, "records") is none
}

test "the print points out a stray dash" {
  tab = open_job("Center line")
  hold(tab, "up", 9s)
  tab.click("Finish")
  expect tab.texts(css(".report .score strong, .report dd")) == ["92", "100%", "−8"]
  tab.click("Show missed and stray cells")
  expect print_color(tab, 930, 282) == TestColor { r: 255, g: 79, b: 216, a: 255 }
}

test "the print can be zoomed, by buttons that leave its caption clear" {
  tab = open_job("Center line")
  hold(tab, "up", 1s)
  tab.click("Finish")
  whole = tab.bounding_box(css("#print"))
  expect tab.bounding_box("Zoom in").y < whole.y + whole.height / 2.0
  tab.click("Zoom in")
  expect becomes_true(5s, () => tab.bounding_box(css("#print")).width > 1.9 * whole.width)
}

fn is_red(color: TestColor) -> Bool { color.r > color.g + 60 }

// Five red dashes go down, and white goes over the last two on the way back.
test "where a dash is printed over, the print shows the color that's scored" {
  set_time_limit(120s)
  tab = open_job("Top coat")
  lead_to(tab, 790, 280, 8s)
  tab.press("f")
  expect is_red(print_color(tab, 600, 282)) and tab.is_visible("72 of 120 cells")
  tab.click("Keep riding")
  for (x, y) in [(870.0, 220.0), (900.0, 300.0), (830.0, 310.0), (770.0, 280.0), (450.0, 280.0)] {
    lead_to(tab, x, y, if x < 500.0 { 5s } else { 2s })
  }

  tab.press("f")
  expect tab.is_visible("120 of 120 cells")
  for x in [494.0, 504.0, 514.0, 590.0, 600.0, 610.0] { expect is_white(print_color(tab, x, 281)) }
  expect is_red(print_color(tab, 408, 282))

  // Further on, the white is faint and the red under it is strong. The white still counts.
  tab.click("Keep riding")
  lead_to(tab, 150, 280, 5s)
  tab.press("f")
  expect tab.is_visible("48 of 120 cells")
  expect print_color(tab, 218, 282) == missed
  tab.click("Show missed and stray cells")
  faint = print_color(tab, 218, 281)
  expect faint.g > 150 and faint.r < faint.g + 10
}

test "the best score that's saved has the cost of strays taken off" {
  tab = open_job("Center line")
  hold(tab, "up", 9s)
  tab.press("f")
  expect tab.texts(css(".report .score strong, .report dd")) == ["92", "100%", "−8"]
  expect tab.is_visible("Your best is 92.")
  expect tab.stored(:local, "records") == `{"best":{"center_line":92}}`
}

test "only the player's own ride can be handed in" {
  tab = open_welcome()
  wait(200ms)
  tab.press("f")
  expect not tab.is_visible(role(:dialog, "Your print")) and tab.is_visible("Start riding")
  tab.click("Center line")
  tab.press("f")
  expect not tab.is_visible(role(:dialog, "Your print"))

  lead_to(tab, 410, 280, 5s)
  tab.click("Show me")
  wait(6s)
  for key in ["f", "r", "z"] { tab.press(key) }
  expect figures(tab)[0] == "100" and not tab.is_visible(role(:dialog, "Your print"))
  expect tab.stored(:local, "records") is none

  tab.click("My turn")
  tab.press("f")
  expect tab.is_visible(role(:dialog, "Your print"))
  expect tab.stored(:local, "records") == `{"best":{"center_line":28}}`
}

test "rides in two tabs each keep the other's records" {
  set_time_limit(120s)
  (first, second) = (open_job("Center line"), open_job("Top coat"))
  lead_to(first, 410, 280, 4s)
  lead_to(second, 280, 280, 3s)
  first.press("f")
  second.press("f")
  expect first.stored(:local, "records") == `{"best":{"center_line":28,"top_coat":20}}`

  second.click("Keep riding")
  second.click("Center line")
  lead_to(second, 310, 280, 3s)
  second.press("f")
  expect second.texts(css(".report .score strong")) == ["14"]
  expect second.is_visible("Your best is 28.")
}

// Four dashes would earn a star, but the other four fall off the street.
test "the stars and the verdict go by the score, and not the coverage" {
  tab = open_job("Center line")
  lead_to(tab, 600, 280, 6s)
  lead_to(tab, 900, 80, 5s)
  tab.press("f")
  expect tab.texts(css(".report dd"))[0] == "57%" and tab.is_visible("The inspector sighs.")
  expect tab.attribute(css(".report .stars"), "aria-label") == "0 stars"
  expect first_jobs_stars(tab) == "0 stars"
}

// Whether there's writing on the caption's first line, from one place to another across the print.
fn has_writing(tab: BrowserTab, from: Int, to: Int) -> Bool {
  scale = tab.bounding_box(css("#print")).width / poster.width
  for x in from..to by 4 {
    if is_dark(tab.color_at(css("#print"), F64(x) * scale, 1074.0 * scale)) { return true }
  }

  false
}

test "the caption has the title on the left, and the score on the right if there is one" {
  set_time_limit(120s)
  (job, is_scored) = each(("Center line", true), ("Free ride", false))
  tab = open_job(job)
  hold(tab, "up", 1s)
  tab.press("f")
  expect has_writing(tab, 36, 100) and has_writing(tab, 1580, 1620) == is_scored
}

test "the file that's saved is the print, as it is at that moment" {
  set_time_limit(120s)
  tab = open_job("Center line")
  hold(tab, "up", 3s)
  tab.press("f")
  for saved in 1..=3 {
    tab.click("Save the print")
    expect becomes_true(5s, () => tab.downloads().size == saved)
    tab.click("Show missed and stray cells")
  }

  [plain, marked, plain_again] =
    tab.downloads().map(file => file.body) else panic("three are saved")
  expect plain == plain_again and plain != marked

  // A PNG's width and height come after its first 16 bytes.
  expect plain.be32(16) == 1656 and plain.be32(20) == 1160
}

test "Z and R do nothing to a ride whose print is showing" {
  tab = open_job("Center line")
  lead_to(tab, 600, 280, 6s)
  tab.click("Finish")
  for key in ["z", "r"] { tab.press(key) }
  expect tab.texts(css(".report .score strong")) == ["57"]

  // The dialog is not all that's in their way.
  expect tab.count(css(".toolbar button:disabled")) == 2
  tab.click("Keep riding")
  expect figures(tab)[0] == "57"
}

test "wherever the focus is in the print, no key of the game's does anything" {
  set_time_limit(120s)
  tab = open_job("Center line")
  lead_to(tab, 600, 280, 6s)
  tab.click("Finish")
  shown = tab.screen()
  for control in ["Zoom in", "Show missed and stray cells", "Keep riding"] {
    tab.focus(control)
    for shortcut in commands.keyed { tab.press(shortcut.keys) }
    hold(tab, "w", 1s)
    expect tab.screen() == shown
  }

  tab.click("Keep riding")
  expect figures(tab)[0] == "57"
}

test "another job's print is saved under its own name, and leads on to the job after it" {
  tab = open_job("Top coat")
  lead_to(tab, 280, 280, 3s)
  tab.click("Finish")
  tab.click("Save the print")
  expect becomes_true(5s, () => tab.downloads().size == 1)
  expect tab.downloads()[0].name == "wet-paint-top-coat.png"
  tab.click("Next: Zebra crossing")
  expect tab.is_visible(role(:heading, "Zebra crossing"))
}

test "a print opens with its missed cells shown under 50, and not at 50" {
  set_time_limit(120s)
  tab = open_job("Center line")
  lead_to(tab, 600, 280, 6s)
  for score in ["50", "42"] {
    tab.press("z")
    tab.press("f")
    expect tab.texts(css(".report .score strong")) == [score]
    expect tab.is_checked("Show missed and stray cells") == (score == "42")
    expect (print_color(tab, 642, 282) == missed) == (score == "42")
    tab.click("Keep riding")
  }
}

test "the last job's print leads on to Free ride, whose own leads nowhere" {
  set_time_limit(120s)
  tab = open_job("Roundabouts")
  hold(tab, "up", 1s)
  tab.click("Finish")
  expect tab.texts(css(".choices button")) == ["Save the print", "Keep riding", "Next: Free ride"]
  expect tab.is_focused("Next: Free ride")
  tab.press("enter")
  hold(tab, "up", 1s)
  tab.click("Finish")
  expect tab.texts(css(".choices button")) == ["Save the print", "Keep riding"]
  expect tab.is_focused("Keep riding") and title(tab) == "Free ride"
}
