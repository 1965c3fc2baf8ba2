import test_tabs { BrowserTab, css, wait }
import ./helpers/opening { open_job }
import ./helpers/playing { is_white, lead_to }

with test_tabs

fn captions(tab: BrowserTab) -> List<Text> { tab.texts(css(".tires span")) }

// Whether the front tire is white at the bottom, and whether it is at the top.
fn front_paint(tab: BrowserTab) -> (Bool, Bool) {
  scale = tab.bounding_box(css("#tires")).width / side_view.width
  (bottom, top) = (
    tab.color_at(css("#tires"), 210.0 * scale, 113.0 * scale),
    tab.color_at(css("#tires"), 210.0 * scale, 31.0 * scale),
  )
  (is_white(bottom), is_white(top))
}

test "a patch is picked up at the bottom of the front wheel, and half a turn later it's on top" {
  tab = open_job("Center line")
  expect captions(tab) == ["Rear: clean", "Front: clean"] and front_paint(tab) == (false, false)
  lead_to(tab, 174, 280, 3s)
  expect captions(tab) == ["Rear: clean", "Front: white"] and front_paint(tab) == (true, false)
  lead_to(tab, 218, 280, 3s)
  expect captions(tab) == ["Rear: white", "Front: white"] and front_paint(tab) == (false, true)
  tab.click("Start over")
  expect captions(tab) == ["Rear: clean", "Front: clean"] and front_paint(tab) == (false, false)
}

test "each tire names the colors that it carries" {
  tab = open_job("Top coat")
  lead_to(tab, 140, 280, 2s)
  expect captions(tab) == ["Rear: clean", "Front: red"]
  tab.click("The long bend")
  tab.click("Show me")
  wait(1500ms)
  expect captions(tab) == ["Rear: white, blue", "Front: white, blue"]
}
