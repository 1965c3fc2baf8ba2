import random
import test_tabs { BrowserTab, css, role, wait }
import ./helpers/opening { open_job }
import ./helpers/playing { color_at, figures, hold, is_dark, is_white, lead_to, rides_in }
import ./town { TownJob }

with test_tabs

test "Start over sweeps the square, and can be taken back even from another job" {
  tab = open_job("Center line")
  lead_to(tab, 410, 280, 5s)
  tab.click("Start over")
  wait(200ms)
  expect figures(tab)[0] == "0" and is_dark(color_at(tab, 256, 282))
  tab.click("Top coat")
  tab.click("Bring it back")
  wait(200ms)
  expect tab.is_visible(role(:heading, "Center line"))
  expect figures(tab)[0] == "28" and is_white(color_at(tab, 256, 282))
}

test "bringing back a swept ride offers the newer one back in its turn" {
  tab = open_job("Center line")
  hold(tab, "up", 3200ms)
  tab.press("r")
  hold(tab, "up", 2200ms)
  expect figures(tab)[0] == "14"
  tab.click("Bring it back")
  expect figures(tab)[0] == "28" and tab.is_visible("Bring it back")
  tab.click("Bring it back")
  expect figures(tab)[0] == "14"
}

// This tells the three rides below apart.
fn ride_shown(tab: BrowserTab) -> List<Text> { figures(tab) + tab.texts(css(".tires span")) }

test "wherever the player goes, Start over and Bring it back keep every ride within reach" {
  set_time_limit(120s)
  detour = each("Center line", "Top coat", "Show me", "Finish")
  tab = open_job("Center line")
  var rides = List<List<Text>>()
  for time in [3200ms, 2200ms, 900ms] {
    tab.press("r")
    hold(tab, "up", time)
    expect not rides.has(ride_shown(tab))
    rides.push(ride_shown(tab))
  }

  // The oldest notice is the last, so the rides come round in the order that they were made.
  for ride in rides {
    tab.click(detour)
    expect tab.count(css(".toast")) == 2
    tab.click(css(".toast:last-child button", text: "Bring it back"))
    expect ride_shown(tab) == ride
  }
}

test "a minute after Start over, Undo brings the ride back whole, on its own job alone" {
  set_time_limit(120s)
  tab = open_job("Center line")
  lead_to(tab, 600, 280, 6s)
  tab.click("Start over")
  wait(1m)
  expect not tab.is_visible("Bring it back")
  tab.click("Top coat")
  expect tab.is_disabled("Undo")
  tab.click("Center line")
  tab.click("Undo")
  wait(200ms)
  expect figures(tab)[0] == "57" and is_white(color_at(tab, 256, 282))
  expect tab.texts(css(".tires span")) == ["Rear: white", "Front: white"]
  tab.click("Undo")
  expect figures(tab)[0] == "50"
}

fn undo_until_clean(tab: BrowserTab) {
  while tab.is_enabled("Start over") { tab.click("Undo") }
}

test "swept rides come back newest first, each once, and their notices go" {
  set_time_limit(120s)
  tab = open_job("Center line")
  lead_to(tab, 600, 280, 6s)
  tab.click("Start over")
  lead_to(tab, 410, 280, 6s)
  tab.click("Start over")
  expect tab.count(css(".toast")) == 1
  tab.click("Undo")
  expect figures(tab)[0] == "28" and tab.count(css(".toast")) == 0
  undo_until_clean(tab)
  tab.click("Undo")
  expect figures(tab)[0] == "57"
  undo_until_clean(tab)
  expect tab.is_disabled("Undo")
}

test "a swept ride stays away while the foreman rides, and is gone after a reload" {
  tab = open_job("Center line")
  lead_to(tab, 310, 280, 3s)
  tab.click("Start over")
  tab.click("Show me")
  expect tab.is_disabled("Undo")
  tab.click("My turn")
  expect tab.is_enabled("Undo")
  tab.reload()
  tab.click("Center line")
  expect tab.is_disabled("Undo")
}

// A plain model of the rules in README.md.
data Offer { job: TownJob, moves: List<Move>, has_notice: Bool = true }

data Model {
  job: TownJob = :center_line,
  rides: Map<Text, List<Move>> = Map(),
  // The newest is first, as it is among the notices.
  swept: List<Offer> = [],
}

fn Model.moves(self) -> List<Move> { @rides.get(@job.name) else [] }

fn Model.start_over(edit self) {
  if not @moves().is_empty() { @swept.insert(0, Offer { job: @job, moves: @moves() }) }
  @rides[@job.name] = []
}

fn Model.bring_back(edit self, at: Int) {
  offer = @swept.remove(at)
  @job = offer.job
  @start_over()
  @rides[@job.name] = offer.moves
}

fn Model.undo(edit self) {
  moves = @moves()
  if not moves.is_empty() {
    @rides[@job.name] = moves[..max(0, moves.size - 24)]
  } else if @swept.find_where(offer => offer.job == @job) is some(at) {
    @bring_back(at)
  }
}

fn take_random_step(tab: BrowserTab, edit model: Model, edit rng: random.Rng) {
  offered = List.filled_by(model.swept.size, at => at).filter(at => model.swept[at].has_notice)
  match rng.below(10) {
    0..=2 => {
      // The steering and the skids tell the rides apart.
      keys = ["up", rng.choice(["left", "right", "space"]) else panic("there are three")]
      for key in keys { tab.key_down(key) }
      wait(100ms * (4 + rng.below(3)))
      for key in keys { tab.key_up(key) }

      // Opening the job again stops the bicycle dead.
      tab.click(model.job.title)
      ridden = rides_in(tab)[model.job.name]
      expect ridden.size > model.moves().size and ridden[..model.moves().size] == model.moves()
      model.rides[model.job.name] = ridden
    }
    3 | 4 => {
      tab.press("r")
      model.start_over()
    }
    5 | 6 => {
      tab.press("z")
      model.undo()
    }
    7 => {
      model.job = if model.job == :center_line { :free_ride } else { :center_line }
      tab.click(model.job.title)
    }
    else => if not offered.is_empty() {
      // A notice can be pressed over the print, or over the foreman's ride.
      detour = rng.below(3)
      if detour == 1 { tab.press("f") } else if detour == 2 { tab.click("Show me") }
      position = rng.below(offered.size)
      tab.click(css(".toast:nth-child({position + 1}) button", text: "Bring it back"))
      model.bring_back(offered[position])
    }
  }
}

test "whatever the player does, each ride is where a plain model says, move for move" {
  set_time_limit(120s)
  var rng = random.new(each(1, 2, 3, 4)), model = Model {}
  tab = open_job("Center line")

  // A round is too short for any of its notices to go by itself.
  for _ in 0..5 {
    for _ in 0..9 {
      take_random_step(tab, edit model, edit rng)
      expect tab.is_visible(role(:heading, model.job.title)) and tab.count(css("dialog")) == 0
      expect rides_in(tab)[model.job.name] == model.moves()
      expect tab.count(css(".toast")) == model.swept.count(offer => offer.has_notice)
      can_undo = not model.moves().is_empty() or model.swept.any(offer => offer.job == model.job)
      expect tab.is_enabled("Undo") == can_undo
    }

    // A notice stays for as long as the pointer is on it.
    tab.hover(css("h1"))
    wait(7s)
    for edit offer in model.swept { offer.has_notice = false }
  }

  // No ride has been lost, so Undo alone gets through every one that's still swept.
  for job in [TownJob.center_line, :free_ride] {
    tab.click(job.title)
    model.job = job
    while tab.is_enabled("Undo") {
      tab.press("z")
      model.undo()
      expect rides_in(tab)[job.name] == model.moves()
    }
  }

  expect model.swept.is_empty()
}
