import ./board { Board }
import ./jobs { Job }

var job = Job.center_line

view Page() {
  <div class="app">
    <header>
      <h1>"Wet Paint " <span>"Bicycle"</span></h1>
      <nav aria-label="Jobs">
        for choice in Job.all {
          <button aria-current={choice == @job} on.click={@job = choice}>{choice.title}</button>
        }
      </nav>
    </header>
    <main>
      <div class="stage"><Board key={@job} job={@job}/></div>
      <aside>
        <h2>{@job.title}</h2>
        <p>{@job.plan().brief}</p>
      </aside>
    </main>
  </div>
}
