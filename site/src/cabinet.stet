// The player's slabs, which are saved in the browser.
import storage
import ./rules/collection { Collection, Slab }
import ./rules/level { Level }

live saved = storage.slot("cabinet", Collection {})

pub live kept = @saved.value

pub fn keep(level: Level, slab: Slab) { @saved.change(it => it.keep(level.slug(), slab)) }

pub fn discard(level: Level) { @saved.change(it => it.discard(level.slug())) }
