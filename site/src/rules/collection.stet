// The finished slabs that the player keeps.
import json { Json }
import ./flask { Crystal, Flask, is_behind, leaves_room, longest_growth, same_crystals_same_slab }
import ./grade { Grade }
import ./lattice
import ./level { Level, all_lessons }
import ./puzzle { Fleck, count_caught }

// A slab is kept as its seeds and flecks, and grown again to be looked at. That takes little room,
// and doesn't depend on how its puzzle was designed.
pub data Slab { crystals: List<Crystal>, flecks: List<Fleck>, caught: Size }
  where @crystals.all(crystal => lattice.is_inside(crystal.origin))

pub Slab is Json

pub fn Slab.grade(self) -> Grade { Grade.of(@caught, @flecks.size) }

pub fn Slab.summary(self) -> Text { "{@grade().title} · {@caught} of {@flecks.size} flecks" }

pub fn Slab.regrown(self) -> Flask {
  // Even one that was edited by hand finishes growing.
  claim terminates
  claim result.is_solid() == not @crystals.is_empty()

  // One that was played grows again just as it did then.
  claim every played: Flask {
    if played.is_solid() and played.crystals == @crystals { result.is_same_slab(played) }
  }

  var flask = Flask()
  for at, crystal in @crystals {
    invariant every played: Flask {
      if played.crystals == @crystals { is_behind(flask, played, at) }
    }

    while flask.is_growing() and flask.now < crystal.born { flask.grow() }

    prove every played: Flask {
      if played.crystals == @crystals {
        flask.now == crystal.born and flask.owner(crystal.origin) is none
      }
    } by {
      leaves_room(flask, played, at)
    }

    _ = flask.drop(crystal.seed, crystal.origin)
  }

  while flask.is_growing() {
    decreases longest_growth - flask.now

    flask.grow()
  }

  prove every played: Flask {
    if played.is_solid() and played.crystals == @crystals { flask.is_same_slab(played) }
  } by {
    same_crystals_same_slab(flask, played)
  }

  flask
}

// What `caught` should be. Saved text may say anything, but finding out means growing the slab.
pub fn Slab.true_count(self) -> Size {
  claim if @regrown() returns flask {
    result == @flecks.count(fleck => flask.mineral_at(fleck.cell) == fleck.mineral)
  }

  count_caught(@flecks, @regrown())
}

// Whether a game could have ended like this, as far as can be told without growing it.
fn Slab.is_possible(self) -> Bool {
  claim result == (@crystals.size > 0 and @flecks.size > 0 and @caught <= @flecks.size)

  not @is_blank() and @caught <= @flecks.size
}

fn Slab.is_blank(self) -> Bool { @crystals.is_empty() or @flecks.is_empty() }

// The best slab of each level, by the level's slug, and the slugs of the levels that have a star.
pub data Collection { slabs: Map<Text, Slab> = Map(), stars: Set<Text> = Set() }
pub Collection is Json

// Reads the saved text. A bad slab never makes the others unreadable.
pub fn Collection.from_saved(text: Str) -> Collection? {
  (json.try_decode<Collection>(text) else try salvaged(text)).tidied()
}

// A saved collection whose slabs and stars are still text.
data Unread is Json { slabs: Map<Text, json.RawJson>, stars: json.RawJson? = none }

// The slabs and stars that can be read, out of a collection that can't be read as a whole.
fn salvaged(text: Str) -> Collection? {
  unread = try json.try_decode<Unread>(text)
  var slabs = Map<Text, Slab>(), stars = Set<Text>()
  for slug, saved in unread.slabs {
    if json.try_decode<Slab>(saved.text()) is some(slab) { slabs[slug] = slab }
  }

  if unread.stars is some(list) and json.try_decode<List<json.RawJson>>(list.text()) is some(all) {
    stars.extend(all.filter_map(star => json.try_decode<Text>(star.text())))
  }

  Collection { slabs, stars }
}

// Growing every slab would slow a large cabinet, so this only recounts those whose score is
// impossible.
fn Collection.tidied(self) -> Collection {
  claim every _, slab in result.slabs { slab.is_possible() }
  claim every key, slab in @slabs {
    if slab.is_possible() { result.slabs.get(key) == slab }
  }

  // A false score never costs the player the picture, and no slab comes from nowhere.
  claim every key, slab in @slabs {
    if slab.crystals.size > 0 and slab.flecks.size > 0 {
      result.slabs.get(key) is some(now)
        and now.crystals == slab.crystals
        and now.flecks == slab.flecks
    }
  }

  claim every key, _ in result.slabs { @slabs.has(key) }
  claim identical(result.stars, @stars)

  var slabs = Map<Text, Slab>()
  for slug, slab in @slabs {
    if slab.is_blank() { continue }
    slabs[slug] = if slab.is_possible() { slab } else { Slab { ..slab, caught: slab.true_count() } }
  }

  Collection { slabs, stars: @stars }
}

// Gives a kept slab the score that its crystals and flecks earn.
pub fn Collection.recount(edit self, slug: Str) {
  claim if (old @slabs).get(slug) is some(was) and was.true_count() returns caught {
    @slabs.get(slug) == Slab { ..was, caught }
  }

  claim if not (old @slabs).has(slug) { identical(self, old self) }
  claim every key: Text { key == slug or @slabs.get(key) == (old @slabs).get(key) }
  claim identical(@stars, old @stars)

  if edit @slabs.get(slug) is some(slab) { slab.caught = slab.true_count() }
}

// A slab only replaces one that really caught fewer, whatever that one's saved score says.
pub fn Collection.offer(edit self, slug: Str, slab: Slab, is_unaided: Bool = false) {
  claim if (old @slabs).get(slug) is some(was) and was.true_count() returns caught {
    @slabs.get(slug) == (if caught >= slab.caught { Slab { ..was, caught } } else { slab })
  }

  claim if not (old @slabs).has(slug) { @slabs.get(slug) == slab }
  claim every key: Text { key == slug or @slabs.get(key) == (old @slabs).get(key) }

  // The player never loses a picture unasked, except to one that caught more.
  claim every key, was in old @slabs {
    if was.true_count() returns caught {
      @slabs.get(key) is some(now)
        and (now.caught > caught or (now.crystals == was.crystals and now.flecks == was.flecks))
    }
  }

  // A Flawless slab from an unaided try earns its flask a star, whichever slab stays. No other
  // offer earns one, and none costs one.
  spec earns_star = is_unaided and slab.caught >= slab.flecks.size
  claim every key: Text {
    @stars.has(key) == ((old @stars).has(key) or (key == slug and earns_star))
  }

  if is_unaided and slab.grade() == :flawless { @stars.add(slug) }
  @recount(slug)
  if @slabs.get(slug) is some(kept) and kept.caught >= slab.caught { return }
  @slabs[slug] = slab
}

// A slab that the player asks for wins a tie, and is only turned away for one that really caught
// more.
pub fn Collection.prefer(edit self, slug: Str, slab: Slab) {
  claim if (old @slabs).get(slug) is some(was) and was.true_count() returns caught {
    @slabs.get(slug) == (if caught > slab.caught { Slab { ..was, caught } } else { slab })
  }

  claim if not (old @slabs).has(slug) { @slabs.get(slug) == slab }
  claim every key: Text { key == slug or @slabs.get(key) == (old @slabs).get(key) }
  claim identical(@stars, old @stars)

  @recount(slug)
  @keep(slug, slab)
}

// A slab takes the place of one that caught no more flecks than it did.
pub fn Collection.keep(edit self, slug: Str, take slab: Slab) {
  spec is_outdone = (old @slabs).get(slug) is some(best) and best.caught > (old slab).caught
  claim if is_outdone { identical(self, old self) } else { @slabs.get(slug) == old slab }

  // Playing again never costs the player a better slab, or the slab of another level.
  claim every key, was in old @slabs { @slabs.get(key) is some(now) and now.caught >= was.caught }
  claim every key: Text { key == slug or @slabs.get(key) == (old @slabs).get(key) }
  claim identical(@stars, old @stars)

  if @slabs.get(slug) is some(best) and best.caught > slab.caught { return }
  @slabs[slug] = slab
}

// Returns whether the flask had a star, for Undo to bring back.
pub fn Collection.discard(edit self, slug: Str) -> ignorable Bool {
  // That slab goes, and the others stay as they were, in the same order.
  claim not @slabs.has(slug)
  claim @slabs.entry_list() == (old @slabs).entry_list().filter(entry => entry.key != slug)
  claim every key: Text { key == slug or @slabs.get(key) == (old @slabs).get(key) }

  // Its star goes with it, and no other does.
  claim result == (old @stars).has(slug)
  claim every key: Text { @stars.has(key) == ((old @stars).has(key) and key != slug) }

  @slabs.retain((key, _) => key != slug)
  @stars.swap_remove(slug)
}

// Undoes the discarding of a slab. Any slab that's there now is the newer one, so it wins a tie.
pub fn Collection.restore(edit self, slug: Str, slab: Slab, had_star: Bool) {
  claim if (old @slabs).get(slug) is some(newer) and newer.true_count() returns caught {
    @slabs.get(slug) == (if caught >= slab.caught { Slab { ..newer, caught } } else { slab })
  }

  claim if not (old @slabs).has(slug) { @slabs.get(slug) == slab }
  claim every key: Text { key == slug or @slabs.get(key) == (old @slabs).get(key) }

  // The star comes back whichever slab stays, and one that was earned since the discard is kept.
  claim every key: Text {
    @stars.has(key) == ((old @stars).has(key) or (key == slug and had_star))
  }

  @offer(slug, slab)
  if had_star { @stars.add(slug) }
}

// What a tab should save, once a save has failed. Storage held `before` at that failure, and holds
// `stored` now. This collection is what the tab shows, so what it has beyond `before` is unsaved.
pub fn Collection.merged(self, before: Collection, stored: Collection) -> Collection {
  // If no other tab has saved, all of this one's changes stand, even a discard or a swap.
  claim if stored == before { identical(result, self) }

  // Otherwise each unsaved slab is weighed against the stored one.
  claim every key, slab in @slabs {
    if stored != before and before.slabs.get(key) != slab {
      is_the_better(result.slabs.get(key), stored.slabs.get(key), slab)
    }
  }

  // Every other flask is left as it's stored, so nothing that another tab discarded comes back.
  claim every key: Text {
    if stored != before and (not @slabs.has(key) or @slabs.get(key) == before.slabs.get(key)) {
      result.slabs.get(key) == stored.slabs.get(key)
    }
  }

  claim every key: Text {
    spec is_unsaved = @stars.has(key) and not before.stars.has(key)
    stored == before or result.stars.has(key) == (stored.stars.has(key) or is_unsaved)
  }

  if stored == before { return self }
  var all = stored
  for slug, slab in @slabs {
    invariant every key: Text { all.stars.has(key) == stored.stars.has(key) }
    invariant every key: Text {
      if @slabs.get(key) is some(own) and before.slabs.get(key) != own and not _rest.has(key) {
        is_the_better(all.slabs.get(key), stored.slabs.get(key), own)
      } else {
        all.slabs.get(key) == stored.slabs.get(key)
      }
    }

    if before.slabs.get(slug) != slab { all.offer(slug, slab) }
  }

  all.stars = all.stars.union(@stars.difference(before.stars))
  all
}

// The stored slab wins a tie, and counts for what it really caught.
spec fn is_the_better(kept: Slab?, stored: Slab?, unsaved: Slab) -> Bool {
  was = stored else return kept == unsaved
  if was.true_count() returns caught {
    kept == (if caught >= unsaved.caught { Slab { ..was, caught } } else { unsaved })
  }
}

pub fn Collection.best(self, level: Level) -> read Slab? { @slabs.get(level.slug()) }

pub fn Collection.is_flawless(self, level: Level) -> Bool { @best(level)?.grade() == :flawless }

pub fn Collection.has_star(self, level: Level) -> Bool { @stars.has(level.slug()) }

// The lesson to play next: the first that's never been finished, or else the first that isn't
// flawless.
pub fn Collection.suggestion(self) -> Level? {
  if all_lessons().first_where(level => @best(level) is none) is some(level) { return level }
  all_lessons().first_where(level => not @is_flawless(level))
}

// The daily and wild flasks that have a slab, with the latest to be added first. An address may
// spell a slug in other ways, as in "wild-06", but a slab is only looked for under the usual one.
pub fn Collection.extras(self) -> List<Level> {
  @slabs.keys()
    .filter(slug => Level.from_slug(slug)?.slug() == slug)
    .filter_map(slug => Level.from_slug(slug))
    .filter(level => level is not :lesson(_))
    .reversed()
}
