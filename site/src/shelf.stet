// The jobs that a browser keeps, made or received.
import json { Json }
import ./design { Design, Draft, Name }

pub const most_jobs = 30

// Its rides and its best go by its number.
pub data MadeJob { number: Int, name: Name, design: Design }

pub type Shelf {
  // The newest is first.
  pub readonly jobs: List<MadeJob> = [],
  pub readonly last_number: Int = 0,
}
  claim @jobs.size <= 30
  claim every job in @jobs { job.number <= @last_number }
  // No two share a number, and no job is here twice.
  // allow(slow-guard): there are at most 30.
  claim every older in 0..@jobs.size {
    every newer in 0..older {
      @jobs[newer].number > @jobs[older].number and @jobs[newer].design != @jobs[older].design
    }
  }
  // So a number is never given again, and nothing that a removed job left can pass to another.
  claim every method { @last_number >= old @last_number }

pub Shelf is Json

pub fn Shelf.new() -> Shelf { Shelf {} }

pub type Keeping = added(MadeJob) | already_kept(MadeJob) | full

// Numbers follow the time, so that they stay apart even if the browser's data is cleared while a
// tab still has rides.
pub fn Shelf.keep(edit self, draft: Draft, now_ms: Int) -> Keeping {
  spec is_kept = any job in old @jobs { job.design == draft.design }
  claim (result is :already_kept(_)) == is_kept
  claim (result == :full) == (not is_kept and old @jobs.size == 30)
  claim match result {
    :added(job) => job.name == draft.name
      and job.design == draft.design
      and job.number > old @last_number
      and @jobs == [job] + old @jobs
    :already_kept(job) =>
      job.design == draft.design and @jobs.has(job) and identical(self, old self)
    :full => identical(self, old self)
  }

  if @jobs.first_where(job => job.design == draft.design) is some(kept) {
    return :already_kept(kept)
  }

  if @jobs.size == most_jobs { return :full }
  @last_number = max(@last_number + 1, now_ms)
  job = MadeJob { number: @last_number, name: draft.name, design: draft.design }
  @jobs.insert(0, job)
  :added(job)
}

pub fn Shelf.remove(edit self, number: Int) {
  claim every job in @jobs { job.number != number and (old @jobs).has(job) }
  claim every job in old @jobs { job.number == number or @jobs.has(job) }

  if @jobs.find_where(job => job.number == number) is some(at) { _ = @jobs.remove(at) }
}
