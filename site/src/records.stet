// The best score that's been handed in for each job.
import json { Json }
import ./jobs { Job, is_same_job }
import ./score { Percent, stars_for }
import ./shelf { MadeJob }
import ./town { TownJob }

// The keys are the jobs' own, so that what's saved can still be read if a job is dropped.
pub data Records { best: Map<Text, Percent> = Map() }
Records is Json

pub fn Records.best_for(self, job: Job) -> Percent? { @best.get(job.key()) }

pub fn Records.stars(self, job: Job) -> Int { stars_for(@best_for(job) else 0) }

pub fn Records.enter(edit self, job: Job, score: Percent) {
  // A worse ride never costs a record, for this job or for any other.
  claim @best_for(job) == max(score, (old self).best_for(job) else 0)
  claim every other: Job {
    is_same_job(other, job) or @best_for(other) == (old self).best_for(other)
  }

  @best[job.key()] = max(score, @best_for(job) else 0)
}

pub fn Records.forget(edit self, removed: MadeJob) {
  claim @best_for(:made(removed)) is none
  claim every other: Job {
    is_same_job(other, :made(removed)) or @best_for(other) == (old self).best_for(other)
  }

  @best.swap_remove(Job.made(removed).key())
}

// The first job that has no star yet. After the last, that's the free ride.
pub fn Records.next_job(self) -> Job {
  :town(TownJob.all.first_where(job => @stars(:town(job)) == 0) else :free_ride)
}

test "the next job is the first without a star" {
  var records = Records {}
  expect records.next_job() == :town(:center_line)
  records.enter(:town(:center_line), 50)
  records.enter(:town(:there_and_back), 49)
  records.enter(:town(:long_bend), 100)
  expect records.next_job() == :town(:there_and_back)
}
