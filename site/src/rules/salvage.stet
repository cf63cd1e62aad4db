// Reading a saved cabinet, whose text may have been damaged or edited.
import json { Json }
import ./collection { Collection }
import ./slab { Slab }

// This is none if the text isn't a cabinet at all. A bad slab never makes the others unreadable.
pub fn read_cabinet(text: Str) -> Collection? {
  tidied(json.try_decode<Collection>(text) else try salvaged(text))
}

// A saved collection whose slabs and stars are still text.
data Unread is Json { slabs: Map<Text, json.RawJson>, stars: json.RawJson? = none }

// The slabs and stars that can be read, out of a collection that can't be read as a whole.
fn salvaged(text: Str) -> Collection? {
  unread = try json.try_decode<Unread>(text)
  var slabs = Map<Text, Slab>(), stars = Set<Text>()
  for slug, saved in unread.slabs {
    if json.try_decode<Slab>(saved.text()) is some(slab) { slabs[slug] = slab }
  }

  if unread.stars is some(list) and json.try_decode<List<json.RawJson>>(list.text()) is some(all) {
    stars.extend(all.filter_map(star => json.try_decode<Text>(star.text())))
  }

  Collection { slabs, stars }
}

// Growing every slab would slow a large cabinet, so this only recounts those whose score is
// impossible.
fn tidied(cabinet: Collection) -> Collection {
  claim every _, slab in result.slabs { is_possible(slab) }
  claim every key, slab in cabinet.slabs {
    if is_possible(slab) { result.slabs.get(key) == slab }
  }

  // A false score never costs the player the picture, and no slab comes from nowhere.
  claim every key, slab in cabinet.slabs {
    if slab.crystals.size > 0 and slab.flecks.size > 0 {
      result.slabs.get(key) is some(now)
        and now.crystals == slab.crystals
        and now.flecks == slab.flecks
    }
  }

  claim every key, _ in result.slabs { cabinet.slabs.has(key) }
  claim identical(result.stars, cabinet.stars)

  var slabs = Map<Text, Slab>()
  for slug, slab in cabinet.slabs {
    if is_blank(slab) { continue }
    slabs[slug] = if is_possible(slab) { slab } else { Slab { ..slab, caught: slab.true_count() } }
  }

  Collection { slabs, stars: cabinet.stars }
}

// Whether a game could have ended like this, as far as can be told without growing it.
fn is_possible(slab: Slab) -> Bool {
  claim result
    == (slab.crystals.size > 0 and slab.flecks.size > 0 and slab.caught <= slab.flecks.size)

  not is_blank(slab) and slab.caught <= slab.flecks.size
}

fn is_blank(slab: Slab) -> Bool { slab.crystals.is_empty() or slab.flecks.is_empty() }
