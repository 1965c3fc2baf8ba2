import widgets/toasts
import ./board { Board }
import ./commands
import ./controls
import ./game
import ./jobs { Job }
import ./panel { Toolbar, WorkOrder }

view Page() {
  <div class="app light" on.keydown={press_key(event)} on.keyup={controls.release_key(event)}>
    <header>
      <h1><span>"Wet Paint"</span>" Bicycle"</h1>
      <nav aria-label="Jobs">
        for job in Job.all { <JobButton job={job}/> }
      </nav>
    </header>
    <main>
      <Board/>
      <Toolbar/>
      <aside><WorkOrder/></aside>
    </main>
    <toasts.ToastList/>
  </div>
}

fn press_key(event: KeyEvent) {
  // Space belongs to a button that has the focus. The board hears it for itself.
  if event.code == "Space" and not event.target_is_self { return }
  if controls.press_key(event) { Window.focus("board") } else { commands.press_key(event) }
}

view JobButton(job: Job) {
  <button
    class="plain"
    aria-current={job == game.job}
    on.click={
      game.open(job)
      Window.focus("board")
    }
  >
    {job.title}
  </button>
}
