// The ways that a page test gets its tab.
import json
import test_tabs { BrowserTab, open_blank_tab, wait }
import ../bicycle { Move }
import ./playing { add_puddle, lead_to, make_job }
import ../puddle_layout { Layout }
import ./samples { saved_jobs }
import ../step { Step, move_of }

// A tab that has no page yet, so that more can be stored first. The jobs are those of `shelf_of`.
pub fn new_tab(jobs: Size = 0, has_touch: Bool = false) -> BrowserTab {
  tab = open_blank_tab()
  if has_touch { tab.add_touch_screen() }
  if jobs > 0 { tab.store(:local, "jobs", saved_jobs(jobs)) }
  tab
}

// The rides go by their jobs' keys.
pub fn store_rides(tab: BrowserTab, rides: Map<Str, List<Move>>) {
  tab.store(:session, "rides", json.fill(`{"moves":?}`, rides))
}

// Few frames keep the tests quick, and don't change where a ride goes.
pub fn load_page(tab: BrowserTab, address: Str = "/") {
  tab.visit(address)
  tab.set_frame_rate(10)
}

pub fn open_welcome(jobs: Size = 0) -> BrowserTab {
  tab = new_tab(jobs: jobs)
  load_page(tab)
  tab
}

pub fn open_job(title: Str) -> BrowserTab {
  tab = open_welcome()
  tab.click(title)
  wait(200ms)
  tab
}

pub fn open_on_phone(title: Str, width: Int, height: Int) -> BrowserTab {
  tab = new_tab(has_touch: true)
  tab.resize(width, height)
  load_page(tab)
  tab.tap(title)
  wait(200ms)
  tab
}

// Opens the workshop on a layout and a ride, which would take long to make by hand.
pub fn open_workshop_on(
  layout: Layout,
  steps: [Step],
  jobs: Size = 0,
  has_touch: Bool = false,
) -> BrowserTab {
  tab = new_tab(jobs: jobs, has_touch: has_touch)
  tab.store(:session, "layout", json.encode(layout))
  store_rides(tab, Map.of(["workshop"], key => (key, steps.map(step => move_of(step)))))
  load_page(tab)
  tab.click("Workshop")
  tab
}

// Rides through a small white puddle in the workshop, as far as a place on the center line.
pub fn ride_dashes(x: F64) -> BrowserTab {
  tab = open_job("Workshop")
  add_puddle(tab, "White", 40, 160, 280)
  tab.click("Ride")
  lead_to(tab, x, 280, 8s)
  tab
}

pub fn make_dashes() -> BrowserTab {
  tab = ride_dashes(600)
  make_job(tab, "Dashes")
  tab
}
