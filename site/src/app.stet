import ./board { Board }
import ./controls
import ./game
import ./jobs { Job }

view Page() {
  <div
    class="app"
    on.keydown={if controls.press_key(event) { Window.focus("board") }}
    on.keyup={controls.release_key(event)}
  >
    <header>
      <h1>"Wet Paint " <span>"Bicycle"</span></h1>
      <nav aria-label="Jobs">
        for choice in Job.all {
          <button aria-current={choice == game.job} on.click={game.open(choice)}>
            {choice.title}
          </button>
        }
      </nav>
    </header>
    <main>
      <div class="stage"><Board/></div>
      <aside>
        <h2>{game.job.title}</h2>
        <p>{game.plan.brief}</p>
      </aside>
    </main>
  </div>
}
