import ./paint { Ground }
import ./puddle { ground_at }
import ./ride { Ride, replay }
import ./rider { Controls, Rider }
import ./route { Route }
import ./score { Tally, stars_for }

fn tally_of(job: TownJob, route: Route) -> Tally {
  course = job.plan().course
  replay(course, route.moves(course.start)).road.tally()
}

test "the foreman earns three stars on every job" {
  for job in TownJob.all.filter(it => it.is_scored()) {
    expect stars_for(tally_of(job, job.plan().route).score()) == 3
  }
}

test "no guide is under a puddle, where it couldn't be printed" {
  for job in TownJob.all {
    course = job.plan().course
    for guide in course.guides {
      for cell in guide.cells() { expect ground_at(course.puddles, cell.center()) == :dry }
    }
  }
}

test "without a skid, only 8 of Double time's 15 dashes get printed" {
  expect tally_of(:double_time, :legs([:ahead(850)])).coverage() == 100 * 8 / 15
}

test "riding too far back in Top coat loses the red dashes" {
  :legs(legs) = TownJob.top_coat.plan().route else panic("the town gives directions")
  expect tally_of(:top_coat, :legs(legs + [Leg.ahead(280)])).coverage() == 40
}

// Leads the bicycle along the street with a pointer that wavers from side to side, as a hand does.
fn score_by_hand(job: TownJob, waver: F64) -> Int {
  plan = job.plan()
  var ride = Ride(plan.course), rider = Rider(plan.course.start)
  for step, place in plan.street()[1..] {
    lead = place + polar(F64(step) / 23.0, waver * (F64(step) / 37.0).sin())
    for _ in 0..4 {
      for move in rider.ride_for(0.02, Controls { lead }, ride.bicycle.pose) { ride.advance(move) }
    }
  }

  ride.road.tally().score()
}

test "the controls are forgiving enough for a wavering hand, until the last job" {
  for job in [
    TownJob.center_line,
    TownJob.there_and_back,
    TownJob.long_bend,
    TownJob.top_coat,
    TownJob.zebra,
  ] {
    expect stars_for(score_by_hand(job, 5)) == 3
  }

  expect stars_for(score_by_hand(:roundabouts, 5)) == 1
}

// A shore strays from its oval by 7% at most.
test "each puddle reaches just to the shore that's drawn, and none hides another" {
  for job in TownJob.all {
    puddles = job.plan().course.puddles
    for puddle in puddles {
      ground: Ground = if puddle.paint is some(color) { :spill(color) } else { :water }
      for point in puddle.shore() {
        (offset, size) = (point - puddle.center, puddle.half_size)
        expect xy(offset.x / size.x, offset.y / size.y).length().is_near(1, 0.0701)
        expect not puddle.covers(point + offset * 0.01)
        for part in [0.0, 0.5, 0.99] {
          expect ground_at(puddles, puddle.center + offset * part) == ground
        }
      }
    }
  }
}

// These sums are from before there was a workshop. They change with any mark's place or paint.
test "the town's jobs give the marks and counts that they always have" {
  found = TownJob.all.map(job => {
    ride = replay(job.plan().course, job.plan().moves())
    sum = ride.marks.sum(mark => {
      place = (mark.at.x * 1000.0 + mark.at.y * 7000.0).to_int() else panic("it's finite")
      place * (Int(mark.dab.color) + 1) + mark.dab.amount
    })

    tally = ride.road.tally()
    (ride.marks.size, sum, tally.ordered, tally.covered, tally.stray)
  })

  expect found == [
    (1095, 2740302174, 112, 112, 0),
    (1732, 7093403350, 176, 176, 0),
    (2240, 9135414921, 224, 224, 1),
    (877, 4449559187, 180, 180, 0),
    (1503, 11512290966, 120, 120, 3),
    (2619, 6387134483, 432, 432, 13),
    (2306, 11847501194, 328, 318, 36),
    (14389, 97575532397, 0, 0, 4717),
  ]
}
