// The jobs that this browser keeps, for all its tabs.
import storage
import widgets/toasts
import ./commands
import ./design { Draft }
import ./shelf { Shelf, most_jobs }

live saved = storage.slot("jobs", Shelf())

pub live all = @saved.value.jobs

pub const no_room = "This browser already keeps {most_jobs} jobs, which is all that it can. Remove one from Your jobs first."

// Keeps a job and opens it, or opens the same one that's kept. Returns false if there's no room.
pub fn keep_and_open(draft: Draft) -> Bool {
  now = Clock.now().ms()
  match @saved.change(it => it.keep(draft, now)) {
    :added(job) => commands.run(:open(:made(job)))
    :already_kept(job) => {
      commands.run(:open(:made(job)))
      toasts.show("You already have this job, as “{job.name}”.")
    }
    :full => return false
  }

  true
}
