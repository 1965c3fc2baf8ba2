// What a page test does in an open tab, and what it reads back.
import json { Json }
import test_tabs { BrowserTab, TestColor, css, wait }
import ../bicycle { Move }
import ../camera { picture_width, sidewalk }
import ../draw/poster

pub const canvas = css("#board")

pub fn hold(tab: BrowserTab, key: Str, time: Duration) {
  tab.key_down(key)
  wait(time)
  tab.key_up(key)
  wait(300ms)
}

fn pixel_at(tab: BrowserTab, x: F64, y: F64) -> (F64, F64) {
  scale = tab.bounding_box(canvas).width / picture_width
  ((x + sidewalk) * scale, (y + sidewalk) * scale)
}

pub fn point_to(tab: BrowserTab, x: F64, y: F64) {
  (left, top) = pixel_at(tab, x, y)
  tab.point_at(canvas, left, top)
}

// The color that's drawn at a place on the square.
pub fn color_at(tab: BrowserTab, x: F64, y: F64) -> TestColor {
  (left, top) = pixel_at(tab, x, y)
  tab.color_at(canvas, left, top)
}

// The print marks a missed cell in this color.
pub const missed = TestColor { r: 53, g: 208, b: 176, a: 255 }

// The color that the print has for a place on the square.
pub fn print_color(tab: BrowserTab, x: F64, y: F64) -> TestColor {
  scale = tab.bounding_box(css("#print")).width / poster.width
  (left, top) = (36.0 + 1.5 * (x + sidewalk), 36.0 + 1.5 * (y + sidewalk))
  tab.color_at(css("#print"), left * scale, top * scale)
}

pub fn is_white(color: TestColor) -> Bool { color.r > 190 and color.g > 190 and color.b > 180 }

// This is true of bare asphalt, and of a guide that has no paint on it.
pub fn is_dark(color: TestColor) -> Bool { color.r < 100 and color.g < 100 and color.b < 110 }

// Whether the rider's orange vest is drawn close to a place.
pub fn has_vest_near(tab: BrowserTab, x: F64, y: F64) -> Bool {
  [-12.0, -8.0, -4.0, 0.0, 4.0, 8.0, 12.0].any(dy => {
    [-6.0, -3.0, 0.0, 3.0, 6.0].any(
      dx => color_at(tab, x + dx, y + dy) == TestColor { r: 255, g: 138, b: 43, a: 255 }
    )
  })
}

// Leads the bicycle until it stops, which is about 8 short of the place.
pub fn lead_to(tab: BrowserTab, x: F64, y: F64, time: Duration) {
  point_to(tab, x, y)
  tab.pointer_down()
  wait(time)
  tab.pointer_up()
  wait(300ms)
}

// The score, the coverage and the cost of stray marks.
pub fn figures(tab: BrowserTab) -> List<Text> { tab.texts(css(".score strong, .scoreboard dd")) }

// The workshop's painted cells and moves.
pub fn counts(tab: BrowserTab) -> List<Text> { tab.texts(css(".counts li")) }

pub fn drag_on_square(tab: BrowserTab, from: (F64, F64), to: (F64, F64)) {
  point_to(tab, from.0, from.1)
  tab.pointer_down()
  point_to(tab, to.0, to.1)
  tab.pointer_up()
}

// It's spilled in a corner and dragged from there, so that it can go on top of another.
pub fn add_puddle(tab: BrowserTab, paint: Str, across: Int, x: F64, y: F64) {
  tab.click(paint)
  tab.click("{across} across")
  drag_on_square(tab, (940, 20), (x, y))
}

pub fn make_job(tab: BrowserTab, name: Str) {
  tab.click("Make it a job")
  tab.type("Name", name)
  tab.click("Make the job")
  wait(200ms)
}

pub fn title(tab: BrowserTab) -> Text { tab.texts(css("aside h2"))[0] }

// The name and the best of each of Your jobs.
pub fn listed(tab: BrowserTab) -> List<(Text, Text)> {
  tab.click("Your jobs")
  (names, bests) = (tab.texts(css(".job-list strong")), tab.texts(css(".job-list .best")))
  tab.click("Close")
  List.filled_by(names.size, row => (names[row], bests[row]))
}

pub fn open_listed(tab: BrowserTab, name: Str) {
  tab.click("Your jobs")
  tab.click(css(".job-list .plain", showing: name))
}

pub fn remove_job(tab: BrowserTab, name: Str) {
  tab.click("Your jobs")
  tab.click("Remove {name}")
  tab.click(css(".confirm button", text: "Remove"))
  tab.click("Close")
}

data SavedRides { moves: Map<Text, List<Move>> }
SavedRides is Json

// Hiding a tab saves its rides, which shows them move for move.
pub fn rides_in(tab: BrowserTab) -> Map<Text, List<Move>> {
  tab.hide()
  tab.show()
  json.decode<SavedRides>(tab.stored(:session, "rides") else panic("the rides are saved")).moves
}
