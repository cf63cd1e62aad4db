// The player's slabs, which are saved in the browser.
import storage
import ./rules/collection { Collection, Slab }
import ./rules/level { Level }

live saved = storage.slot("cabinet", Collection {}, from_text: Collection.from_saved)

pub live kept = @saved.value

// After a save fails, `kept` still shows the change, but only until the page is left.
pub live is_stored = not @saved.has_failed

// What storage held when the latest save failed.
var stored_at_failure = Collection {}

fn read_stored() -> Collection {
  text = Storage.get(:local, "cabinet") else return Collection {}
  Collection.from_saved(text) else Collection {}
}

// After a failed save, the slot stops hearing other tabs, and its `change` won't save over what
// they have stored. So until a save works, that's taken in here.
fn change<R: Owned>(make_change: pure fn(edit Collection) -> R) -> R {
  answer = if @saved.has_failed {
    var all = @saved.value.merged(@stored_at_failure, read_stored())
    made = make_change(edit all)
    @saved.set(all)
    made
  } else {
    @saved.change(make_change)
  }

  if @saved.has_failed { @stored_at_failure = read_stored() }
  answer
}

pub fn offer(level: Level, slab: Slab, is_unaided: Bool) {
  change(it => it.offer(level.slug(), slab, is_unaided: is_unaided))
}

pub fn prefer(level: Level, slab: Slab) { change(it => it.prefer(level.slug(), slab)) }

// Returns whether the flask had a star.
pub fn discard(level: Level) -> Bool { change(it => it.discard(level.slug())) }

pub fn restore(level: Level, slab: Slab, had_star: Bool) {
  change(it => it.restore(level.slug(), slab, had_star))
}

pub fn recount(level: Level) { change(it => it.recount(level.slug())) }
