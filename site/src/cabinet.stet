// The player's slabs, which are saved in the browser. rules/collection.stet says which are kept.
import storage
import ./rules/collection { Collection }
import ./rules/level { Level }
import ./rules/merging { merged }
import ./rules/salvage { read_cabinet }
import ./rules/slab { Slab }

const storage_key = "cabinet"

live saved = storage.slot(storage_key, Collection {}, from_text: read_cabinet)

pub live kept = @saved.value

// What storage held when the latest save failed.
var stored_at_failure = Collection {}

// After a save fails, `kept` still shows the change, but only until the page is left.
pub fn is_stored(level: Level) -> Bool {
  if not @saved.has_failed { return true }
  @kept.best(level) == @stored_at_failure.best(level)
    and @kept.has_star(level) == @stored_at_failure.has_star(level)
}

fn read_stored() -> Collection {
  text = Storage.get(:local, storage_key) else return Collection {}
  read_cabinet(text) else Collection {}
}

fn change<R: Owned>(make_change: pure fn(edit Collection) -> R) -> R {
  answer = if @saved.has_failed {
    change_after_failure(make_change)
  } else {
    @saved.change(make_change)
  }

  if @saved.has_failed { @stored_at_failure = read_stored() }
  answer
}

// After a failed save, the slot stops hearing other tabs, and its `change` won't save over what
// they have stored. So until a save works, that's read here, and the slot is set outright.
//
// There may be room for this change and none for the unsaved ones, so there are two cabinets to
// try. A `set` that fails leaves storage as it was, but the slot still shows its value.
fn change_after_failure<R: Owned>(make_change: pure fn(edit Collection) -> R) -> R {
  var without_unsaved = read_stored()
  var with_unsaved = merged(@saved.value, @stored_at_failure, without_unsaved)

  // This one is a fallback, which stays in storage if the next doesn't fit.
  _ = make_change(edit without_unsaved)
  @saved.set(without_unsaved)

  // This one has to come last, since the last is what the page shows, what `has_failed` is about,
  // and what's left in storage if both fit.
  answer = make_change(edit with_unsaved)
  @saved.set(with_unsaved)
  answer
}

pub fn offer(level: Level, slab: Slab, is_unaided: Bool) {
  change(it => it.offer(level, slab, is_unaided: is_unaided))
}

pub fn prefer(level: Level, slab: Slab) { change(it => it.prefer(level, slab)) }

// Returns whether the flask had a star.
pub fn discard(level: Level) -> Bool { change(it => it.discard(level)) }

pub fn restore(level: Level, slab: Slab, had_star: Bool) {
  change(it => it.restore(level, slab, had_star))
}

pub fn recount(level: Level) { change(it => it.recount(level)) }
