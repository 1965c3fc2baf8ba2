// The list of the jobs that this browser keeps.
import icons { Icon }
import widgets/dialog
import ./bests
import ./commands
import ./game
import ./jobs { Job }
import ./panel { Stars }
import ./sending { CopyLink }
import ./shelf { MadeJob, most_jobs }
import ./your_jobs

pub view JobList() {
  <dialog.Dialog class="job-list" aria-label="Your jobs" on.close={commands.run(:close_dialog)}>
    <header>
      <h2>"Your jobs " <small>"{your_jobs.all.size} of {most_jobs}"</small></h2>
      <button autofocus on.click={commands.run(:close_dialog)}>"Close"</button>
    </header>
    if your_jobs.all.is_empty() {
      <p>"You have none yet. Make one in the workshop, or open a link from a friend."</p>
      <button class="primary" on.click={commands.run(:open(:workshop))}>
        "Go to the workshop"
      </button>
    }
    <ul tabindex="-1">
      for job in your_jobs.all key job.number { <Row job={job}/> }
    </ul>
  </dialog.Dialog>
}

view Row(job: MadeJob) {
  live best = bests.records.best_for(:made(job))

  <li>
    <button
      class="plain"
      aria-current={game.job == :made(job)}
      on.click={commands.run(:open(:made(job)))}
    >
      <strong>{job.name}</strong>
      <small>
        <Stars count={bests.records.stars(:made(job))}/>
        <span class="best">
          if @best is some(best) { "Best {best}" } else { "No best yet" }
        </span>
      </small>
    </button>
    <CopyLink job={job}/>
    <button
      class="icon"
      aria-label="Remove {job.name}"
      title="Remove"
      on.click={your_jobs.ask_to_remove(job)}
    >
      <Icon name={icons.trash_2}/>
    </button>
  </li>
}
