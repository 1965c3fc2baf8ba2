import test_tabs { open_tab, role, wait }
import ./helpers/opening { open_job, open_welcome }
import ./helpers/playing { canvas, figures, lead_to }

with test_tabs

test "the page opens on the foreman's print, and Start riding begins the first job" {
  tab = open_tab("/")
  wait(100ms)
  expect tab.is_disabled("Undo") and not tab.is_visible("Rear: clean")
  tab.press("enter")
  expect tab.is_visible(role(:heading, "Center line")) and tab.is_visible("Rear: clean")
  expect figures(tab) == ["0", "0%", "0"]
}

test "the press that ends the welcome doesn't ride off" {
  tab = open_welcome()
  lead_to(tab, 600, 100, 2s)
  expect tab.is_visible(role(:heading, "Center line")) and tab.is_disabled("Undo")
}

test "the foreman shows how it's done, and then the player's own ride comes back" {
  tab = open_job("Center line")
  lead_to(tab, 410, 280, 5s)
  tab.click("Show me")
  expect figures(tab)[0] == "0"
  wait(6s)
  tab.press("z")
  expect figures(tab)[0] == "100" and tab.is_disabled("Undo")
  tab.click("My turn")
  expect figures(tab)[0] == "28"
}

test "leaving for another job doesn't keep the foreman's ride as the player's" {
  tab = open_job("Center line")
  tab.click("Show me")
  wait(3s)
  tab.click("Top coat")
  tab.click("Center line")
  expect figures(tab)[0] == "0"
}

test "a free ride has no score" {
  tab = open_job("Free ride")
  expect figures(tab).is_empty() and tab.is_visible("Day off")
}

test "however the player takes the bicycle back, none of the foreman's ride comes with it" {
  set_time_limit(120s)
  way = each("button", "key", "pointer")
  tab = open_job("Center line")
  for job in ["Zebra crossing", "Free ride"] {
    tab.click(job)
    tab.click("Show me")
    wait(2s)
    expect not tab.is_visible("Front: clean")
    match way {
      "button" => tab.click("My turn")
      "key" => tab.press("left")
      else => tab.click(canvas)
    }

    expect tab.is_disabled("Finish") and tab.is_visible("Front: clean")
  }
}

test "the foreman's welcome isn't kept as the player's free ride" {
  tab = open_job("Free ride")
  expect tab.is_disabled("Finish") and tab.is_visible("Front: clean")
}
