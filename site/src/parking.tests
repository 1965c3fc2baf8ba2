import random
import test_tabs { BrowserTab, css, wait }
import ./helpers/opening { load_page, new_tab, open_job, store_rides }
import ./helpers/playing { add_puddle, figures, hold, lead_to, rides_in, title }
import ./helpers/samples { shelf_of }
import ./jobs { fixed_jobs }

with test_tabs

test "if the rides can't be saved, the player is told, and still has them" {
  tab = open_job("Center line")
  tab.set_storage_full(true)
  hold(tab, "up", 3200ms)
  tab.hide()
  tab.show()
  expect tab.is_visible("This browser couldn't save your rides, so a reload would set them back.")
  tab.click("Top coat")
  tab.click("Center line")
  expect figures(tab)[0] == "28"
}

test "saved rides are read if they can be, and otherwise the square is clean" {
  set_time_limit(120s)
  (saved, has_ride) = each(
    (`{"moves":{"dropped_job":[],"center_line":[{"heading":0.5,"is_skidding":true}]}}`, true),
    (`{"moves":{"center_line":[{"heading":1e999}]}}`, false),
    (`{"moves":{"center_li`, false),
  )
  tab = new_tab()
  tab.store(:session, "rides", saved)
  tab.visit("/")
  tab.click("Center line")
  expect tab.is_enabled("Undo") == has_ride
}

// Chromium has room for this many characters in a tab.
const whole_room = 5 * 1024 * 1024

// Takes away what the tab has saved, and leaves it only this much room.
fn leave_room(tab: BrowserTab, room: Size) {
  for key in tab.stored_keys(:session) { tab.store(:session, key, none) }
  tab.store(:session, "x", "x".repeat(whole_room - room - 1))
}

// Saves in the room that was left, and opens the page on what was saved. `reload` needs some of
// that room for the test's own state, so it's test/full_tab.py that really reloads a full tab.
fn reloaded(tab: BrowserTab) -> BrowserTab {
  tab.hide()
  tab.store(:session, "x", none)
  next = new_tab()
  for key in tab.stored_keys(:session) { next.store(:session, key, tab.stored(:session, key)) }
  tab.close()
  next.visit("/")
  next
}

fn notices(tab: BrowserTab) -> Text { tab.texts(css(".toast")).join(" ") }

test "whatever room there is, each ride outlasts a reload or is named, and the longest give way" {
  set_time_limit(120s)
  (seed, percent) = each((1, 3), (2, 30), (3, 70), (4, 95), (5, 100), (6, 110))
  var rng = random.new(seed), ridden = Map<Text, List<Move>>()
  jobs = fixed_jobs() + shelf_of(2).jobs.map(job => Job.made(job))
  for job in jobs {
    length = [0, 5, 400, rng.below(400), rng.below(800)][rng.below(5)]
    ridden[job.key()] =
      List.filled_by(length, _ => Move { heading: rng.float(), is_skidding: rng.below(2) == 0 })
  }

  saved = json.encode(Rides { moves: ridden })
  room = saved.size * percent / 100
  var tab = new_tab(jobs: 2)
  tab.store(:session, "rides", saved)
  tab.visit("/")
  tab.click("Workshop")
  add_puddle(tab, "Red", 80, 400, 200)
  leave_room(tab, room)
  tab = reloaded(tab)
  expect title(tab) == "Workshop" and tab.is_visible("Red 80 at (400, 200)")

  notice = notices(tab)
  kept = rides_in(tab)
  longest = kept.values().map(moves => moves.size).max() else panic("there are rides")
  for job in jobs {
    (before, after) = (ridden[job.key()], kept[job.key()])
    expect after == before[..min(before.size, longest)]
    expect notice.contains("“{job.title()}”") == (after != before)
  }

  // Either all is kept, or there's no room for 20 more moves.
  expect kept == ridden or json.encode(kept).size > room - 1000
  tab.reload()
  expect notices(tab) == "" and rides_in(tab) == kept
}

test "nothing is cut while the page stays open, and a ride that fits again is kept whole" {
  set_time_limit(120s)
  tab = open_job("Center line")
  hold(tab, "up", 3200ms)
  leave_room(tab, 2000)
  expect rides_in(tab)["center_line"].size < 60
  tab.click("Top coat")
  tab.click("Center line")
  expect figures(tab)[0] == "28" and notices(tab) == ""
  leave_room(tab, 20_000)
  tab.reload()
  expect figures(tab)[0] == "28" and notices(tab) == ""
}

// test/full_tab.py has the same rides fill the whole of a real tab.
test "three rides that are equally long give way together, and the notice of that stays up" {
  set_time_limit(120s)
  long_ones = ["top_coat", "zebra", "free_ride"]
  var tab = new_tab()
  store_rides(tab, Map.of(long_ones, key => (key, List.filled(600, Move { heading: 0 }))))
  load_page(tab)
  tab.click("Center line")
  room = json.encode(Rides { moves: rides_in(tab) }).size + 1000
  lead_to(tab, 600, 280, 6s)
  leave_room(tab, room)
  tab = reloaded(tab)
  tab.set_frame_rate(10)
  expect title(tab) == "Center line" and figures(tab)[0] == "57"
  wait(15s)
  expect tab.is_visible(
    "Your rides on “Top coat”, “Zebra crossing” and “Free ride” were cut short, since this tab had no room to save it all."
  )

  kept = rides_in(tab)
  expect long_ones.all(key => kept[key].size == kept["zebra"].size and kept[key].size < 600)
}
