// The player's slabs, which are saved in the browser.
import storage
import ./rules/collection { Collection, Slab }
import ./rules/level { Level }

live saved = storage.slot("cabinet", Collection {}, from_text: Collection.from_saved)

pub live kept = @saved.value

// After a save fails, `kept` still shows the change, but only until the page is left.
pub live is_stored = not @saved.has_failed

pub fn offer(level: Level, slab: Slab, is_unaided: Bool) {
  @saved.change(it => it.offer(level.slug(), slab, is_unaided: is_unaided))
}

pub fn prefer(level: Level, slab: Slab) { @saved.change(it => it.prefer(level.slug(), slab)) }

// Returns whether the flask had a star.
pub fn discard(level: Level) -> Bool { @saved.change(it => it.discard(level.slug())) }

pub fn restore(level: Level, slab: Slab, had_star: Bool) {
  @saved.change(it => it.restore(level.slug(), slab, had_star))
}

pub fn recount(level: Level) { @saved.change(it => it.recount(level.slug())) }
