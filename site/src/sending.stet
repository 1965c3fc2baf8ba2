// Copying a job's link, and opening one.
import browser
import icons { Icon }
import router
import widgets/dialog
import widgets/toasts
import ./design { Draft }
import ./link { Refusal, fragment_for, read_fragment }
import ./returning  // A file starts after its imports, so a link is opened after the return.
import ./shelf { MadeJob }
import ./your_jobs

// A link that the browser wouldn't copy.
var uncopied: Text? = none

action copy_link(job: MadeJob) {
  restart if running

  fragment = fragment_for(Draft { name: job.name, design: job.design })
  address = "{window.origin}{window.location.pathname}#{fragment}"

  // If the focus stayed on the button, Space would press it again in place of a skid.
  Window.focus("board")
  if await Clipboard.write(address) {
    toasts.show("The link is copied.", kind: :success)
  } else {
    @uncopied = address
  }
}

pub view CopyLink(job: MadeJob, ...button) {
  <button aria-label="Copy link" on.click={copy_link(job)} ...>
    <Icon name={icons.link}/><span>"Copy link"</span>
  </button>
}

pub view UncopiedLink() {
  if @uncopied is some(address) {
    <dialog.Dialog class="uncopied" aria-label="The link" on.close={@uncopied = none}>
      <label>
        "This browser wouldn't copy the link, so here it is to copy by hand."
        <textarea
          id="link"
          readonly
          autofocus
          value={address}
          on.focus={document.element("textarea#link").select()}
        ></textarea>
      </label>
      <footer><button class="primary" on.click={@uncopied = none}>"Done"</button></footer>
    </dialog.Dialog>
  }
}

table explain(refusal: Refusal) -> Str {
  :damaged       => "That link is damaged, so no job was added. It may have been cut short."
  :beyond_limits => "That link's job is beyond the workshop's limits, so it wasn't added."
}

task open_link {
  restart on router.fragment()

  if not router.fragment().is_empty() { receive(router.fragment()) }
}

action receive(fragment: Text) {
  queue if running

  refuse.stop()
  await open_job_in(fragment)

  // Until now, a reload would try the link again. If it stayed in the address, a reload would bring
  // back a job that had been removed.
  if router.fragment() == fragment { router.replace("/") }
}

fn open_job_in(fragment: Str) {
  draft = read_fragment(fragment) catch refusal {
    refuse(explain(refusal))
    return
  }

  if not await your_jobs.keep_and_open(draft) { refuse(your_jobs.no_room) }
}

// A link may be opened in a tab that isn't seen until later, so this stays up until the next link.
action refuse(reason: Text) {
  restart if running

  _ = await toasts.show_with_button(reason, "OK", kind: :error, duration: 0s)
}
