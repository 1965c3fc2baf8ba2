// The page in windows of every size and shape.
import json
import test_tabs { BoundingBox, BrowserTab, css, wait }
import ./helpers/opening { open_job, open_on_phone, open_workshop_on }
import ./helpers/playing { canvas, hold, lead_to, make_job }
import ./helpers/samples { dashes_layout, straight_on }
import ./town { TownJob }

with test_tabs

// Every size that these tests try is here, as a width and a height.
const upright_phones: List<(Int, Int)> = [(320, 568), (320, 800), (390, 800)]
const sideways_phones: List<(Int, Int)> = [(568, 320), (667, 375), (844, 390)]

// These two add tablets, laptops, and sizes on each side of where the page changes its shape.
const tall_windows =
  upright_phones + [(280, 300), (320, 480), (500, 500), (768, 1024), (990, 1000), (1024, 1366)]

const wide_windows = sideways_phones
  + [(512, 288), (700, 690), (740, 300), (800, 600), (932, 430), (960, 704), (960, 720)]
  + [(1024, 600), (1024, 768), (1130, 630), (1280, 560), (1280, 800), (1366, 630), (1366, 768)]
  + [(1920, 400), (1920, 1080)]

// These are about half of a phone's screen, where the toolbar takes two rows.
const half_screens: List<(Int, Int)> = [
  (360, 320), (360, 330), (360, 350), (412, 380), (480, 320), (480, 400), (503, 320), (503, 500),
]

// Each of these widths is tried at each height. They go up in small steps where room is short.
const widths = [360, 400, 440, 480, 503, 504, 511, 512, 568, 768, 992, 993, 1300]
const heights = [320, 353, 354, 369, 370, 420, 500, 624, 705]

fn is_inside(part: BoundingBox, whole: BoundingBox) -> Bool {
  part.x >= whole.x
    and part.x + part.width <= whole.x + whole.width
    and part.y >= whole.y
    and part.y + part.height <= whole.y + whole.height
}

fn window_box(width: Int, height: Int) -> BoundingBox {
  BoundingBox { x: 0, y: 0, width: F64(width), height: F64(height) }
}

// The whole page is in the window, so nothing has been scrolled to.
fn expect_playable(tab: BrowserTab, width: Int, height: Int) {
  parts = [canvas, css(".score"), "Hold to skid", "Undo", "Start over", "Finish"].map(
    part => tab.bounding_box(part)
  )
  for at, part in parts {
    expect is_inside(part, window_box(width, height))
    expect not parts[..at].any(other => other.overlaps(part))
  }

  expect is_inside(tab.bounding_box(css(".app")), window_box(width, height))
}

test "at any size, the page fits the window's width, and a notice covers no button" {
  set_time_limit(120s)
  tab = open_job(each("Center line", "Double time"))
  for (width, height) in each(tall_windows, wide_windows, half_screens) {
    tab.resize(width, height)
    expect not tab.overflows_horizontally(css("html"))
    hold(tab, "up", 300ms)
    tab.click("Start over")
    wait(300ms)
    notice = tab.bounding_box(css(".toast"))
    expect notice.y >= 0.0 and notice.y + notice.height <= F64(height)
    expect is_inside(tab.bounding_box("Bring it back"), notice)
    expect not tab.bounding_boxes(css("nav button, main button")).any(it => it.overlaps(notice))
    tab.click("Dismiss")
  }
}

test "a phone on its side shows the square, the score and the four buttons together" {
  set_time_limit(120s)
  (width, height) = each(sideways_phones)
  expect_playable(open_on_phone("Double time", width, height), width, height)
}

test "any window that's wider than it's tall shows all that a job needs, without scrolling" {
  set_time_limit(120s)
  tab = open_job(each(TownJob.all.filter(job => job.is_scored())).title)
  for (width, height) in wide_windows {
    tab.resize(width, height)
    expect_playable(tab, width, height)
    expect tab.bounding_box(canvas).height > 0.4 * F64(height)
  }
}

const verdict_and_score = css(".report h2, .report .score")

// The dialog scrolls by itself, so it can hide something that's within the window.
fn expect_verdict_in_view(tab: BrowserTab, width: Int, height: Int) {
  sheet = tab.bounding_box(css(".report"))
  expect is_inside(sheet, window_box(width, height))
  for part in tab.bounding_boxes(verdict_and_score) { expect is_inside(part, sheet) }
}

test "on a phone on its side, the print opens with its verdict and the whole score in view" {
  set_time_limit(120s)
  (width, height) = each(sideways_phones)
  tab = open_on_phone("Double time", width, height)
  hold(tab, "up", 3s)
  tab.tap("Finish")
  expect tab.texts(css(".report h2, .report .score strong")) == ["The inspector sighs.", "13"]
  expect_verdict_in_view(tab, width, height)
}

test "at any size, the print opens with its verdict and score in view, and clear of a notice" {
  set_time_limit(120s)
  sizes = each(wide_windows[..10], wide_windows[10..], tall_windows[..])
  tab = open_job("Center line")
  lead_to(tab, 890, 280, 9s)

  // The notice for this short ride stays up, since the test lets no more time pass.
  tab.press("r")
  hold(tab, "up", 300ms)
  tab.click("Bring it back")
  for (width, height) in sizes {
    tab.resize(width, height)
    tab.press("f")
    expect tab.is_visible("The mayor is delighted!") and tab.is_focused("Next: There and back")
    expect_verdict_in_view(tab, width, height)
    notice = tab.bounding_box(css(".toast"))
    expect not tab.bounding_boxes(verdict_and_score).any(part => part.overlaps(notice))
    tab.press("escape")
  }
}

test "on a phone, the help opens at its beginning" {
  set_time_limit(120s)
  (width, height) = each(sideways_phones + upright_phones)
  tab = open_on_phone("Double time", width, height)
  tab.tap("Help")
  expect is_inside(tab.bounding_box(css(".help h2")), tab.bounding_box(css(".help")))
}

test "at any size, no zoom button lies over the print, even when it's zoomed in" {
  set_time_limit(120s)
  tab = open_job("Top coat")
  lead_to(tab, 280, 280, 3s)
  tab.press("f")
  for is_zoomed in [false, true] {
    if is_zoomed { tab.click("Zoom in") }
    for (width, height) in wide_windows + tall_windows {
      tab.resize(width, height)
      picture = tab.bounding_box(css(if is_zoomed { ".zoomable-frame" } else { "#print" }))
      for label in ["Zoom in", "Zoom out", "Show all"] {
        expect not tab.bounding_box(label).overlaps(picture)
      }
    }
  }
}

// A workshop that's ready to make a job, in a browser that has 29.
fn open_busy_workshop() -> BrowserTab {
  open_workshop_on(dashes_layout(), straight_on(2400), jobs: 29, has_touch: true)
}

test "on its side, a phone shows the square and all of the workshop's controls together" {
  set_time_limit(120s)
  tab = open_busy_workshop()
  for (width, height) in wide_windows.filter(size => size.1 >= 300) {
    tab.resize(width, height)
    for work in ["Ride", "Lay out"] {
      tab.click(work)
      panel = tab.bounding_box(css("aside"))
      for part in tab.bounding_boxes(css("aside button, .counts li")) {
        expect is_inside(part, panel)
      }

      expect is_inside(tab.bounding_box(css(".app")), window_box(width, height))
      expect is_inside(tab.bounding_box("Your jobs"), window_box(width, height))
    }
  }
}

test "on an upright phone, the square stays put while puddles come and go" {
  set_time_limit(120s)
  tab = open_busy_workshop()
  (width, height) = each(upright_phones)
  tab.resize(width, height)
  var gaps = List<F64>()
  for control in ["Remove the puddle", "Yellow", "160 across", "Add a puddle"] {
    tab.tap(control)
    gaps.push(tab.bounding_box(canvas).y - tab.bounding_box("Lay out").y)
    expect not tab.overflows_horizontally(css("html"))
  }

  expect gaps.all(gap => gap.is_near(gaps[0], 0.1))
}

test "a job with the widest of names fits any window, and so does the list" {
  set_time_limit(120s)
  tab = open_busy_workshop()
  make_job(tab, "W".repeat(30))
  for (width, height) in wide_windows {
    tab.resize(width, height)
    expect_playable(tab, width, height)
    expect not tab.overflows_horizontally(css("aside"))
  }

  tab.click("Your jobs")
  for (width, height) in upright_phones + sideways_phones {
    tab.resize(width, height)
    expect not tab.overflows_horizontally(css("html, .job-list"))
    expect is_inside(tab.bounding_box(css(".job-list")), window_box(width, height))
  }
}

// Opens Center line, a made job and both sides of the workshop in turn.
fn visit_each_screen(has_touch: Bool, look_at: fn(BrowserTab)) {
  tab = open_workshop_on(dashes_layout(), straight_on(2400), has_touch: has_touch)
  for step in ["Lay out", "Ride", "Make it a job", "Center line"] {
    tab.resize(1280, 800)
    if step == "Make it a job" { make_job(tab, "W".repeat(30)) } else { tab.click(step) }
    look_at(tab)
  }
}

// In a window that's wider than it's tall, only the row of jobs scrolls. An upright page can too.
fn expect_buttons_fit(tab: BrowserTab, width: Int, height: Int) {
  tab.resize(width, height)
  room = if width > height { window_box(width, height) } else { tab.bounding_box(css(".app")) }
  buttons = tab.bounding_boxes(css("main button:not(.segmented *), .segmented, .your-jobs"))
  for at, button in buttons {
    expect is_inside(button, room) and button.width >= 24.0 and button.height >= 24.0
    if width > height {
      expect not buttons[..at].any(other => other.overlaps(button))
    }
  }

  if width > height {
    for part in tab.bounding_boxes(css("aside, #board")) {
      expect not tab.bounding_boxes(css(".toolbar button")).any(button => button.overlaps(part))
    }
  }

  expect not tab.overflows_horizontally(css("html, button"))
}

test "in half of a phone's screen, each button is whole and free to press" {
  set_time_limit(120s)
  visit_each_screen(each(false, true), tab => {
    for (width, height) in half_screens {
      expect_buttons_fit(tab, width, height)
      tab.click("Help")
      expect tab.is_visible("How to play")
      tab.press("escape")
    }
  })
}

test "in any window from 360 by 320 up, each button is whole and free to press" {
  set_time_limit(120s)
  (has_touch, some_widths) = (each(false, true), each(widths[..4], widths[4..8], widths[8..]))
  visit_each_screen(has_touch, tab => {
    for width in some_widths {
      for height in heights { expect_buttons_fit(tab, width, height) }
    }
  })
}
