import ./puddle { ground_at }
import ./ride { replay }
import ./route { moves_along }
import ./score { Tally, stars_for }

fn tally_of(job: Job, route: [Leg]) -> Tally {
  course = job.plan().course
  replay(course, moves_along(course.start, route)).road.tally()
}

test "the foreman earns three stars on every job" {
  for job in Job.all.filter(it => it.is_scored()) {
    expect stars_for(tally_of(job, job.plan().route).score()) == 3
  }
}

test "no guide is under a puddle, where it couldn't be printed" {
  for job in Job.all {
    course = job.plan().course
    for guide in course.guides {
      for cell in guide.cells() { expect ground_at(course.puddles, cell.center()) == :dry }
    }
  }
}

test "without a skid, only 8 of Double time's 15 dashes get printed" {
  expect tally_of(:double_time, [:ahead(850)]).coverage() == 100 * 8 / 15
}

test "riding too far back in Top coat loses the red dashes" {
  route = Job.top_coat.plan().route + [Leg.ahead(280)]
  expect tally_of(:top_coat, route).coverage() == 40
}
