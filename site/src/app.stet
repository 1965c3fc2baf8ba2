import widgets/toasts
import ./board { Board }
import ./commands
import ./controls
import ./game
import ./jobs { Job }
import ./panel { Toolbar, WorkOrder }
import ./welcome { Welcome }

view Page() {
  <div class="app light" on.keydown={press_key(event)} on.keyup={controls.release_key(event)}>
    <header>
      <h1><span>"Wet Paint"</span>" Bicycle"</h1>
      <nav aria-label="Jobs">
        for job in Job.all { <JobButton job={job}/> }
      </nav>
    </header>
    <main>
      <Board/>
      <Toolbar/>
      <aside>
        if game.mode == :welcome { <Welcome/> } else { <WorkOrder/> }
      </aside>
    </main>
    <toasts.ToastList/>
  </div>
}

fn press_key(event: KeyEvent) {
  // Space belongs to a button that has the focus. The board hears it for itself.
  if event.code == "Space" and not event.target_is_self { return }
  if controls.press_key(event) {
    if game.is_foreman_riding and not event.repeat { game.take_over() }
    Window.focus("board")
  } else {
    commands.press_key(event)
  }
}

view JobButton(job: Job) {
  <button
    class="plain"
    aria-current={job == game.job and game.mode != :welcome}
    on.click={commands.run(:open(job))}
  >
    {job.title}
  </button>
}
