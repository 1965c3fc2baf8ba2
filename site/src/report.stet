// What the player sees on handing in a ride: the print, and the inspector's verdict.
import browser
import icons { Icon }
import unicode
import extra/zoomable { Zoomable }
import widgets/dialog
import widgets/toasts
import ./bests
import ./commands
import ./draw/poster { draw_poster }
import ./game
import ./graphics
import ./jobs { Job }
import ./panel { Scoreboard }
import ./score { stars_for }

table verdict(stars: Int) -> Str {
  0    => "The inspector sighs."
  1    => "It will do."
  2    => "Tidy work."
  else => "The mayor is delighted!"
}

pub view Report() {
  // A ride that earned no star may have left the street empty, so its print shows what was missed.
  var shows_faults = game.job.is_scored() and stars_for(game.tally.score()) == 0

  task redraw {
    restart on @shows_faults, graphics.resets

    await next_draw()

    // This keeps the GPU out of it, so that the file is the same whenever it's drawn.
    pen = document.element("canvas#print").get_context("2d", will_read_frequently: true) else return
    draw_poster(pen, game.job, game.plan, game.ride, @shows_faults)
  }

  // If the dialog doesn't fit, the browser has scrolled past the verdict to the focused button.
  task show_verdict { Window.scroll("report", 0, 0) }

  <dialog.Dialog
    id="report"
    class="report"
    aria-label="Your print"
    on.close={commands.run(:keep_riding)}
  >
    <Zoomable class="print" label="The print" most={4.0}>
      <canvas
        id="print"
        width={poster.width}
        height={poster.height}
        role="img"
        aria-label="The square from above"
      ></canvas>
    </Zoomable>
    <section>
      if game.job.is_scored() {
        <h2>{verdict(stars_for(game.tally.score()))}</h2>
        <Scoreboard tally={game.tally}/>
        // This score may still be waiting for its turn to be saved.
        best = max(bests.records.best_for(game.job) else 0, game.tally.score())
        <p class="best">"Your best is {best}."</p>
        <label>
          <input type="checkbox" role="switch" checked={edit @shows_faults}/>
          <span>
            "Show "
            <mark class="missed">"missed"</mark>
            " and "
            <mark class="stray">"stray"</mark>
            " cells"
          </span>
        </label>
      } else {
        <h2>"One of a kind."</h2>
        <p>"Nobody ordered it, but the town may keep it."</p>
      }
      <Choices/>
    </section>
  </dialog.Dialog>
}

view Choices() {
  live next = game.job.next()

  <div class="choices">
    <button on.click={await save_print()}><Icon name={icons.download}/>"Save the print"</button>
    <button autofocus={@next is none} on.click={commands.run(:keep_riding)}>"Keep riding"</button>
    if @next is some(job) {
      <button class="primary" autofocus on.click={commands.run(:open(:town(job)))}>
        "Next: {job.title}"
      </button>
    }
  </div>
}

fn save_print() {
  name = file_name(game.job)
  made = await document.element("canvas#print").blob("image/png")
  if made is some(picture) and await is_drawn(picture) {
    Files.download(File([picture], name, type: "image/png"))
  } else {
    toasts.show("This browser couldn't make the picture.", kind: :error)
  }
}

// A canvas that's been lost gives a clear picture, even before the page has heard of the loss.
fn is_drawn(picture: Blob) -> Bool {
  corner = await window.create_image_bitmap(picture, 0, 0, 1, 1) catch _ { return false }
  pen = OffscreenCanvas(1, 1).get_context("2d", will_read_frequently: true) else return false
  pen.draw_image(corner, 0, 0)
  pen.get_image_data(0, 0, 1, 1).data.list()[3] > 0
}

// A player's name for a job can have anything in it, so only its words go in the file's.
fn file_name(job: Job) -> Text {
  name = if job is :made(made) { unicode.lower(made.name) } else { job.key() }
  words = unicode.split_where(name, char => char == '_' or not unicode.is_word_char(char))
  "wet-paint-{words.filter(word => not word.is_empty()).join("-")}.png"
}
