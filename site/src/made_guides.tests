// A made job's trimmed guides, as the player meets them.
import json
import test_tabs { open_tab, wait }
import ./helpers/opening { load_page, make_dashes, new_tab, open_job, open_workshop_on }
import ./helpers/playing {
  add_puddle, color_at, counts, figures, is_dark, lead_to, listed, make_job, missed, open_listed,
  print_color, title,
}
import ./helpers/samples { dashes_layout, flag_fragment, layout_of, straight_on }

with test_tabs

test "a ride that's a little off still covers a made job's dashes" {
  set_time_limit(120s)
  tab = make_dashes()
  for (y, score, cells) in [(282.0, "100", 64), (278.0, "100", 64), (288.0, "75", 48)] {
    lead_to(tab, 600, y, 6s)
    expect figures(tab)[0] == score and tab.is_visible("{cells} of 64 cells")
    tab.click("Start over")
  }
}

test "a ride that's a little off still covers a made job's line" {
  set_time_limit(120s)
  tab = open_job("Workshop")
  add_puddle(tab, "Blue", 160, 240, 280)
  tab.click("Ride")
  lead_to(tab, 600, 280, 8s)
  make_job(tab, "Line")
  lead_to(tab, 600, 282, 6s)
  expect figures(tab)[0] == "100" and tab.is_visible("134 of 134 cells")
}

test "the square and the print's missed cells go by the trimmed guides" {
  set_time_limit(120s)
  tab = open_workshop_on(dashes_layout(), straight_on(251))
  make_job(tab, "Dashes")

  // These are the centers of the edge cells round the first dash. A guide is lighter than the
  // street.
  edges = [(238.0, 282.0), (274.0, 282.0), (254.0, 274.0), (254.0, 286.0)]
  for (x, y) in edges {
    expect color_at(tab, 254, 282).r > color_at(tab, x, y).r + 15
  }

  lead_to(tab, 130, 280, 1s)
  tab.click("Finish")
  for (x, y) in [(242.0, 278.0), (270.0, 282.0)] { expect print_color(tab, x, y) == missed }
  for (x, y) in edges { expect is_dark(print_color(tab, x, y)) }
}

test "a job that was kept before trimming is trimmed, and keeps its best" {
  set_time_limit(120s)
  design = `{"layout":{"puddles":[{"paint":"white","breadth":"small","x":160,"y":280}]},"steps":?}`
  kept = `{"jobs":[{"number":7,"name":"Dashes","design":?}],"last_number":7}`.replace(
    "?",
    design.replace("?", json.encode(List.filled(251, 32_768))),
  )

  tab = new_tab()
  tab.store(:local, "jobs", kept)
  tab.store(:local, "records", `{"best":{"made_7":88}}`)
  load_page(tab)
  expect listed(tab) == [("Dashes", "Best 88")]
  open_listed(tab, "Dashes")
  expect tab.is_visible("0 of 64 cells")
  lead_to(tab, 790, 280, 9s)
  tab.click("Finish")
  expect figures(tab)[0] == "69" and tab.is_visible("Your best is 88.")
  tab.click("Keep riding")
  tab.click("Center line")
  lead_to(tab, 600, 280, 6s)
  expect figures(tab)[0] == "57" and tab.is_visible("64 of 112 cells")
  expect tab.stored(:local, "jobs") == kept
}

test "a link that was sent before trimming opens with trimmed guides" {
  tab = open_tab("/#{flag_fragment()}")
  expect title(tab) == "Flag" and tab.is_visible("0 of 36 cells")
}

test "paint that's all edge still makes a job that can be done" {
  set_time_limit(120s)
  tab = open_workshop_on(layout_of([(:white, :medium, 160, 320)]), straight_on(346))
  expect counts(tab)[0] == "108 painted cells"
  make_job(tab, "Thin")
  tab.click("Show me")
  wait(6s)
  expect figures(tab) == ["100", "100%", "0"]
  expect tab.is_visible("108 of 108 cells") and tab.is_visible("0 cells")
}
