// The jobs that this browser keeps, for all its tabs.
import storage
import widgets/dialog
import widgets/toasts
import ./bests
import ./commands
import ./design { Draft }
import ./game
import ./jobs { Job, fixed_jobs }
import ./parking
import ./shelf { Keeping, MadeJob, Shelf, most_jobs }
import ./sweeping
import ./turns { in_turn }

live saved = storage.slot("jobs", Shelf(), on.outside_change: follow_other_tab())

pub live all = @saved.value.jobs

// All that can be opened.
pub fn offered() -> List<Job> { fixed_jobs() + @all.map(job => Job.made(job)) }

fn is_offered(job: Job) -> Bool { job is not :made(_) or offered().has(job) }

pub const no_room = "This browser already keeps {most_jobs} jobs, which is all that it can. Remove one from Your jobs first."

// Keeps a job and opens it, or opens the same one that's kept. Returns false if there's no room.
pub fn keep_and_open(draft: Draft) -> Bool {
  match await in_turn(() => keep(draft)) {
    :added(job) => commands.run(:open(:made(job)))
    :already_kept(job) => {
      commands.run(:open(:made(job)))
      toasts.show("You already have this job, as “{job.name}”.")
    }
    :full => return false
  }

  true
}

fn keep(draft: Draft) -> Keeping {
  now = Clock.now().ms()
  @saved.change(it => it.keep(draft, now))
}

pub action ask_to_remove(job: MadeJob) {
  skip if running

  detail = "Its best score and its rides will go too."
  if await dialog.confirm(
    "Remove “{job.name}”?",
    detail: detail,
    accept: "Remove",
    is_destructive: true,
  ) {
    await in_turn(() => remove(job))
  }
}

fn remove(job: MadeJob) {
  @saved.change(it => it.remove(job.number))
  bests.forget(job)
  let_go_of_removed()
}

fn follow_other_tab() {
  if not is_offered(game.job) {
    toasts.show("“{game.job.title()}” was removed in another tab.")
  }

  let_go_of_removed()
}

// A job that's been removed, in this tab or another, is closed, and its rides go.
pub fn let_go_of_removed() {
  if not is_offered(game.job) { game.open(bests.records.next_job()) }
  parking.keep_only(offered())
  sweeping.keep_only(offered())
}
