import json
import test_tabs { BrowserTab, css }
import ./helpers/opening { load_page, new_tab, open_job, store_rides }
import ./helpers/playing { figures, hold, title }

with test_tabs

fn best_in_list(tab: BrowserTab, job: TownJob) -> Text? {
  tab.attribute(css(`nav [aria-label="` + job.title + `"]`), "aria-description")
}

test "a perfect ride is saved as 100, and is still that after a reload" {
  tab = open_job("Center line")
  hold(tab, "up", 7800ms)
  tab.click("Finish")
  expect tab.is_visible("Your best is 100.")
  tab.reload()
  expect best_in_list(tab, :center_line) == "Your best is 100."
}

// The ride goes from 0 up to 100, and then loses points past the last guide.
test "however a ride's score goes, the best is the highest that has been handed in" {
  set_time_limit(120s)
  tab = open_job("Center line")
  var scores = List<Int>()
  for _ in 0..20 {
    hold(tab, "up", 600ms)
    tab.press("f")
    scores.push(tab.texts(css(".report .score strong"))[0].to_int() else panic("it's a number"))
    best = scores.max() else panic("one has been handed in")
    expect tab.is_visible("Your best is {best}.")
    expect tab.stored(:local, "records") == `{"best":{"center_line":` + "{best}" + `}}`
    tab.press("escape")
  }

  expect scores.first() == 0 and scores.has(100) and scores.last() == 92
}

test "on every job, a better ride replaces the best with just its score, and touches no other" {
  set_time_limit(120s)
  jobs = TownJob.all.filter(job => job.is_scored())
  rides = Map.of(jobs, job => (job.name, job.plan().moves()))
  var best = Map.of(jobs, job => (job.name, 89))
  tab = new_tab()
  store_rides(tab, rides)
  tab.store(:local, "records", `{"best":` + json.encode(best) + `}`)
  tab.visit("/")
  for job in jobs {
    tab.click(job.title)
    best[job.name] = figures(tab)[0].to_int() else panic("it's a number")
    tab.click("Finish")
    expect tab.stored(:local, "records") == `{"best":` + json.encode(best) + `}`
    tab.click("Keep riding")
    expect best_in_list(tab, job) == "Your best is {figures(tab)[0]}."
  }
}

test "with a star on all seven jobs, Start riding opens Free ride" {
  best = Map.of(TownJob.all.filter(job => job.is_scored()), job => (job.name, 50))
  tab = new_tab()
  tab.store(:local, "records", json.fill(`{"best":?}`, best))
  load_page(tab)
  tab.click("Start riding")
  expect best.size == 7 and title(tab) == "Free ride"
}
