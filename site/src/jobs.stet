// All that can be open on the square.
import ./bicycle { Move }
import ./design { bare_course, is_flawless }
import ./puddle_layout { Layout }
import ./ride { Course, Ride }
import ./route { Route, track_of }
import ./shelf { MadeJob }
import ./town { TownJob }
import ./vector { Vector }

pub type Job = town(TownJob) | workshop | made(MadeJob)

pub fn Job.title(self) -> Str {
  match self {
    :town(job) => job.title
    :workshop => "Workshop"
    :made(job) => job.name
  }
}

// A job's ride and its best are saved under this.
pub fn Job.key(self) -> Text {
  match self {
    :town(job) => job.name
    :workshop => "workshop"
    :made(job) => "made_{job.number}"
  }
}

// A made job goes by its number, which the shelf gives only once, and never by its name.
pub spec fn is_same_job(one: Job, other: Job) -> Bool {
  if one is :made(a) and other is :made(b) { a.number == b.number } else { one == other }
}

pub proof fn no_key_is_shared(one: Job, other: Job) {
  claim (one.key() == other.key()) == is_same_job(one, other)
}

// What the row of jobs offers.
pub fn fixed_jobs() -> List<Job> { TownJob.all.map(job => Job.town(job)) + [Job.workshop] }

pub fn Job.is_scored(self) -> Bool {
  claim result == (self != :town(:free_ride) and self != :workshop)

  match self {
    :town(job) => job.is_scored()
    :workshop => false
    :made(_) => true
  }
}

// The job that a print leads on to.
pub fn Job.next(self) -> TownJob? {
  if self is :town(job) { TownJob.all.get(Int(job) + 1) } else { none }
}

// Only the workshop has the layout's puddles.
pub fn Job.plan(self, layout: Layout) -> Plan {
  // The foreman of a made job covers every guide cell, and leaves no stray.
  claim if self is :made(_) {
    result.route is :recorded(moves) and every ride: Ride {
      if identical(ride.course, result.course) and identical(ride.moves, moves) {
        is_flawless(ride)
      }
    }
  }

  match self {
    :town(job) => job.plan()
    :workshop => Plan {
      brief: "Ride through your paint. There's no score, and whatever you print can become a job.",
      course: bare_course(layout),
      route: :recorded([]),
    }
    :made(job) => Plan {
      brief: "Follow the street, and print each guide in its color.",
      course: job.design.course(),
      route: :recorded(job.design.moves()),
    }
  }
}

// A word of advice that's chalked on the road.
pub data Note { text: Text, at: Vector }

pub data Plan { brief: Text, course: Course, route: Route, notes: List<Note> = [] }

// What the foreman rides.
pub fn Plan.moves(self) -> List<Move> { @route.moves(@course.start) }

// The line of fresh tar that the markings go on. A square with no guides has none.
pub fn Plan.street(self) -> List<Vector> {
  if @course.guides.is_empty() { [] } else { track_of(@course.start, @moves()) }
}
