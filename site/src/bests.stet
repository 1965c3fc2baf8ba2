// The best scores that this browser keeps, for all its tabs.
import storage
import ./game
import ./jobs { Job }
import ./records { Records }
import ./score { Percent }
import ./shelf { MadeJob }
import ./turns { in_turn }

live saved = storage.slot("records", Records {})

pub live records = @saved.value

// This is the only way to enter a score. app.stet claims when it may be called, and with what.
pub action enter(finished: Job, score: Percent) {
  overlap if running

  await race(
    () => await in_turn(() => save(finished, score)),
    // A page that's going can't wait for its turn.
    () => {
      await wait_for_closing()
      save(finished, score)
    },
  )
}

fn save(finished: Job, score: Percent) { @saved.change(it => it.enter(finished, score)) }

// This has a name so that app.stet can claim that it's the only reason to save out of turn.
fn wait_for_closing() { await Window.wait_for(["pagehide"]) }

pub fn forget(removed: MadeJob) { @saved.change(it => it.forget(removed)) }
