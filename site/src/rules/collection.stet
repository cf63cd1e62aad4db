// The cabinet's rules: which slab of each flask it keeps, and which flasks have a star.
import json { Json }
import ./level { Level, all_lessons }
import ./slab { Slab }

// The best slab of each level, by the level's slug, and the slugs of the levels that have a star.
pub data Collection { slabs: Map<Text, Slab> = Map(), stars: Set<Text> = Set() }
pub Collection is Json

// Gives a kept slab the score that its crystals and flecks earn.
pub fn Collection.recount(edit self, level: Level) {
  spec slug = level.slug()
  claim if (old @slabs).get(slug) is some(was) and was.true_count() returns caught {
    @slabs.get(slug) == Slab { ..was, caught }
  }

  claim if not (old @slabs).has(slug) { identical(self, old self) }
  claim every key: Text { key == slug or @slabs.get(key) == (old @slabs).get(key) }
  claim identical(@stars, old @stars)

  if edit @slabs.get(level.slug()) is some(slab) { slab.caught = slab.true_count() }
}

// A slab only replaces one that really caught fewer, whatever that one's saved score says.
pub fn Collection.offer(edit self, level: Level, slab: Slab, is_unaided: Bool = false) {
  spec slug = level.slug()
  claim if (old @slabs).get(slug) is some(was) and was.true_count() returns caught {
    @slabs.get(slug) == (if caught >= slab.caught { Slab { ..was, caught } } else { slab })
  }

  claim if not (old @slabs).has(slug) { @slabs.get(slug) == slab }
  claim every key: Text { key == slug or @slabs.get(key) == (old @slabs).get(key) }

  // The player never loses a picture unasked, except to one that caught more.
  claim every key, was in old @slabs {
    if was.true_count() returns caught {
      @slabs.get(key) is some(now)
        and (now.caught > caught or (now.crystals == was.crystals and now.flecks == was.flecks))
    }
  }

  // A Flawless slab from an unaided try earns its flask a star, whichever slab stays. No other
  // offer earns one, and none costs one.
  spec earns_star = is_unaided and slab.caught >= slab.flecks.size
  claim every key: Text {
    @stars.has(key) == ((old @stars).has(key) or (key == slug and earns_star))
  }

  if is_unaided and slab.grade() == :flawless { @stars.add(level.slug()) }
  @keep_better(level.slug(), slab, :kept_wins)
}

// A slab that the player asks for wins a tie, and is only turned away for one that really caught
// more.
pub fn Collection.prefer(edit self, level: Level, slab: Slab) {
  spec slug = level.slug()
  claim if (old @slabs).get(slug) is some(was) and was.true_count() returns caught {
    @slabs.get(slug) == (if caught > slab.caught { Slab { ..was, caught } } else { slab })
  }

  claim if not (old @slabs).has(slug) { @slabs.get(slug) == slab }
  claim every key: Text { key == slug or @slabs.get(key) == (old @slabs).get(key) }
  claim identical(@stars, old @stars)

  // Asking never costs the player a better slab, or the slab of another flask.
  claim every key, was in old @slabs {
    if was.true_count() returns caught {
      @slabs.get(key) is some(now) and (now == was or now.caught >= caught)
    }
  }

  @keep_better(level.slug(), slab, :new_wins)
}

// Returns whether the flask had a star, for Undo to bring back.
pub fn Collection.discard(edit self, level: Level) -> ignorable Bool {
  spec slug = level.slug()

  // That slab goes, and the others stay as they were, in the same order.
  claim not @slabs.has(slug)
  claim @slabs.entry_list() == (old @slabs).entry_list().filter(entry => entry.key != slug)
  claim every key: Text { key == slug or @slabs.get(key) == (old @slabs).get(key) }

  // Its star goes with it, and no other does.
  claim result == (old @stars).has(slug)
  claim every key: Text { @stars.has(key) == ((old @stars).has(key) and key != slug) }

  name = level.slug()
  @slabs.retain((key, _) => key != name)
  @stars.swap_remove(name)
}

// Undoes the discarding of a slab. Any slab that's there now is the newer one, so it wins a tie.
pub fn Collection.restore(edit self, level: Level, slab: Slab, had_star: Bool) {
  spec slug = level.slug()
  claim if (old @slabs).get(slug) is some(newer) and newer.true_count() returns caught {
    @slabs.get(slug) == (if caught >= slab.caught { Slab { ..newer, caught } } else { slab })
  }

  claim if not (old @slabs).has(slug) { @slabs.get(slug) == slab }
  claim every key: Text { key == slug or @slabs.get(key) == (old @slabs).get(key) }

  // The star comes back whichever slab stays, and one that was earned since the discard is kept.
  claim every key: Text {
    @stars.has(key) == ((old @stars).has(key) or (key == slug and had_star))
  }

  @keep_better(level.slug(), slab, :kept_wins)
  if had_star { @stars.add(level.slug()) }
}

internal type Tie = kept_wins | new_wins

// Every new slab gets into the cabinet by this. The kept one is counted again first, in case its
// saved score is wrong. It takes a slug because a merge goes by what's saved, under any name.
internal fn Collection.keep_better(edit self, slug: Str, slab: Slab, tie: Tie) {
  claim if (old @slabs).get(slug) is some(was) and was.true_count() returns caught {
    spec stays = caught > slab.caught or (caught == slab.caught and tie == :kept_wins)
    @slabs.get(slug) == (if stays { Slab { ..was, caught } } else { slab })
  }

  claim if not (old @slabs).has(slug) { @slabs.get(slug) == slab }
  claim every key: Text { key == slug or @slabs.get(key) == (old @slabs).get(key) }
  claim identical(@stars, old @stars)

  if edit @slabs.get(slug) is some(kept) {
    kept.caught = kept.true_count()
    if kept.caught > slab.caught or (kept.caught == slab.caught and tie == :kept_wins) { return }
  }

  @slabs[slug] = slab
}

pub fn Collection.best(self, level: Level) -> read Slab? { @slabs.get(level.slug()) }

pub fn Collection.is_flawless(self, level: Level) -> Bool { @best(level)?.grade() == :flawless }

pub fn Collection.has_star(self, level: Level) -> Bool { @stars.has(level.slug()) }

// The lesson to play next: the first that's never been finished, or else the first that isn't
// flawless.
pub fn Collection.suggestion(self) -> Level? {
  if all_lessons().first_where(level => @best(level) is none) is some(level) { return level }
  all_lessons().first_where(level => not @is_flawless(level))
}

// The daily and wild flasks that have a slab, with the latest to be added first. An address may
// spell a slug in other ways, as in "wild-06", but a slab is only looked for under the usual one.
pub fn Collection.extras(self) -> List<Level> {
  @slabs.keys()
    .filter(slug => Level.from_slug(slug)?.slug() == slug)
    .filter_map(slug => Level.from_slug(slug))
    .filter(level => level is not :lesson(_))
    .reversed()
}
