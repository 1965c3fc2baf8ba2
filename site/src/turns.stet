// Tabs take turns to change the jobs and the bests, so that none saves over another's change.
//
// Local storage has no lock, and a tab sees another's changes only a moment later. So a turn is an
// IndexedDB transaction, which keeps the other tabs out. It leaves a stamp in both places, after
// its change, and the next turn doesn't begin until that stamp shows in its own tab's local
// storage.
import browser

const stamp_key = "last_turn"

// A stamp that hasn't shown after this many milliseconds never will, as when the browser was
// killed.
const patience = 5000

// Waits for this tab's turn, and then saves. A browser that refuses IndexedDB has no turns.
pub fn in_turn<R: Owned>(save: fn() -> R) -> R {
  (stamps, last) = await next_turn() catch _ { return save() }
  saved = save()
  leave_stamp(stamps, max(last + 1, Clock.now().ms()))
  saved
}

fn leave_stamp(stamps: IDBObjectStore, stamp: Int) {
  claim before Storage.set(_, key, _) { key == "last_turn" }

  // If either fails, the next turn just has nothing to wait for.
  if Storage.set(:local, stamp_key, "{stamp}") {
    _ = stamps.put("{stamp}", stamp_key) catch _ { return }
  }
}

// The turn lasts until the caller next waits. This gives its store, and the last turn's stamp.
fn next_turn() -> (IDBObjectStore, Int) fails BrowserError {
  claim Storage.set never called

  loop {
    stamps = await lock_stamps()
    last = stamp_in((await stamps.get(stamp_key).finished())?.as_text())
    seen = stamp_in(Storage.get(:local, stamp_key))
    if seen >= last or (Clock.now().ms() - last).abs() > patience {
      return (stamps, max(seen, last))
    }

    await sleep(10ms)
  }
}

fn stamp_in(text: Str?) -> Int { text?.to_int() else 0 }

fn lock_stamps() -> IDBObjectStore fails BrowserError {
  opening = window.indexed_db.open("turns")
  opening.on_upgradeneeded(_ => _ = database_of(opening).create_object_store("stamps"))
  _ = await opening.finished()
  database = database_of(opening)
  stamps = database.transaction("stamps", :readwrite).object_store("stamps")

  // It closes once the transaction is over.
  database.close()
  stamps
}

fn database_of(opening: IDBOpenDBRequest) -> IDBDatabase {
  opening.result?.as<IDBDatabase>() else panic("it's open")
}
