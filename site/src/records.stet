// The best score that's been handed in for each job.
import json { Json }
import ./town { TownJob }
import ./score { Percent, stars_for }

// The keys are the jobs' names, so that what's saved can still be read if a job is dropped.
pub data Records { best: Map<Text, Percent> = Map() }
Records is Json

pub fn Records.best_for(self, job: TownJob) -> Percent? { @best.get(job.name) }

pub fn Records.stars(self, job: TownJob) -> Int { stars_for(@best_for(job) else 0) }

pub fn Records.enter(edit self, job: TownJob, score: Percent) {
  // A worse ride never costs a record, for this job or for any other.
  claim @best_for(job) == max(score, (old self).best_for(job) else 0)
  claim every other: TownJob {
    other == job or @best_for(other) == (old self).best_for(other)
  }

  @best[job.name] = max(score, @best_for(job) else 0)
}

// The first job that has no star yet. After the last, that's the free ride.
pub fn Records.next_job(self) -> TownJob {
  TownJob.all.first_where(job => @stars(job) == 0) else :free_ride
}

test "the next job is the first without a star" {
  var records = Records {}
  expect records.next_job() == :center_line
  records.enter(:center_line, 50)
  records.enter(:there_and_back, 49)
  records.enter(:long_bend, 100)
  expect records.next_job() == :there_and_back
}
