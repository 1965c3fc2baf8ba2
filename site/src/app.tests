import test_tabs { BrowserTab, TestColor, css, open_tab }
import ./camera { picture_width, sidewalk }

with test_tabs

const canvas = css("#board")

// The color that's drawn at a place on the square.
fn color_at(tab: BrowserTab, x: F64, y: F64) -> TestColor {
  scale = tab.bounding_box(canvas).width / picture_width
  tab.color_at(canvas, (x + sidewalk) * scale, (y + sidewalk) * scale)
}

test "each job has its own spills" {
  tab = open_tab("/")
  expect color_at(tab, 160, 280) == TestColor { r: 246, g: 243, b: 232, a: 255 }
  tab.click("Double time")
  expect color_at(tab, 144, 280) == TestColor { r: 255, g: 200, b: 40, a: 255 }
}
