import icons { Icon }
import widgets/dialog
import widgets/toasts
import ./bench { Bench }
import ./bests
import ./board { Board, press_layout_key }
import ./commands
import ./controls
import ./draw/poster { draw_poster }
import ./game
import ./help { Help }
import ./job_list { JobList }
import ./jobs { Job, fixed_jobs }
import ./naming { Naming }
import ./panel { Stars, WorkOrder }
import ./parking
import ./records { Records }
import ./report { Report }
import ./returning  // Its tasks start with the page.
import ./ride { Ride, replay }
import ./score { Tally }
import ./sending { UncopiedLink }
import ./shelf { Shelf }
import ./toolbar { Toolbar }
import ./turns
import ./welcome { Welcome }
import ./your_jobs

// No handler saves anything but the score of a ride that's handed in, a job that's kept or
// removed, the stamp of a turn, and this tab's own things.
claim never uses Records.enter except [bests.enter]

claim never uses Storage.set except [
  bests.enter,
  parking.save,
  turns.next_turn,
  turns.leave_stamp,
  your_jobs.keep,
  your_jobs.remove,
]

// A score is entered only for the open job's ride, once that's handed in, and it's that ride's own.
claim before bests.enter(job, score) {
  game.mode == :handed_in
    and job == game.job
    and job.is_scored()
    and if game.tally.score() returns earned { score == earned }
}

// After the wait for a turn, it's still a score as it was worked out, under a job that has one.
claim before Records.enter(_, job, score) {
  Job.is_scored(job) returned true and Tally.score returned score
}

// A job and its best go only once the player has said so.
claim before your_jobs.remove(_) { dialog.confirm returned true }
claim never uses Shelf.remove except [your_jobs.remove]
claim never uses Records.forget except [your_jobs.remove]

// A tab asks for its turn before it changes what all tabs share, unless it's being closed.
claim before Shelf.keep(_, _, _) { turns.next_turn called }
claim before Shelf.remove(_, _) { turns.next_turn called }
claim before Records.forget(_, _) { turns.next_turn called }
claim before Records.enter(_, _, _) { turns.next_turn called or bests.wait_for_closing returned _ }

// Only time moves a ride on, and it's proved not to while the print is showing.
claim never uses Ride.advance except [game.pass_time, replay]

// The print is always the open job's.
claim before draw_poster(_, job, _, _, _) { job == game.job }

view Page() {
  <div class="app light" on.keydown={press_key(event)} on.keyup={controls.release_key(event)}>
    <header>
      <h1><span>"Wet Paint"</span>" Bicycle"</h1>
      <nav aria-label="Jobs">
        for job in fixed_jobs() key job.key() { <JobButton job={job}/> }
      </nav>
      <button
        class="your-jobs"
        aria-current={game.job is :made(_)}
        on.click={commands.run(:list_jobs)}
      >
        <Icon name={icons.clipboard_list}/>"Your jobs"
      </button>
    </header>
    <main class.welcoming={game.mode == :welcome} class.laying-out={game.mode == :laying_out}>
      <Board/>
      <Toolbar/>
      <aside>
        if game.mode == :welcome {
          <Welcome/>
        } else if game.job == :workshop {
          <Bench/>
        } else {
          <WorkOrder/>
        }
      </aside>
    </main>
    if game.mode == :handed_in { <Report/> }
    if commands.dialog == :help { <Help/> }
    if commands.dialog == :naming and game.job == :workshop { <Naming/> }
    if commands.dialog == :job_list { <JobList/> }
    <UncopiedLink/>
    <dialog.ConfirmDialog/>
    <toasts.ToastList/>
  </div>
}

fn press_key(event: KeyEvent) {
  // Space belongs to a button that has the focus. The board hears it for itself.
  if event.code == "Space" and not event.target_is_self { return }
  if game.mode == :laying_out {
    if not press_layout_key(event) { commands.press_key(event) }
  } else if controls.press_key(event) {
    if game.is_foreman_riding and not event.repeat { game.take_over() }
    Window.focus("board")
  } else {
    commands.press_key(event)
  }
}

view JobButton(job: Job) {
  <button
    class="plain"
    aria-label={job.title()}
    aria-description={bests.records.best_for(job).map(best => "Your best is {best}.")}
    aria-current={job == game.job and game.mode != :welcome}
    on.click={commands.run(:open(job))}
  >
    <span>{job.title()}</span>
    if job.is_scored() { <Stars count={bests.records.stars(job)}/> }
  </button>
}
