// What a tab should save after a save has failed, when other tabs may have saved meanwhile.
import ./collection { Collection }
import ./slab { Slab }

// Storage held `before` when the save failed, and holds `stored` now. So whatever the tab has
// `shown` beyond `before` is unsaved.
pub fn merged(shown: Collection, before: Collection, stored: Collection) -> Collection {
  // If no other tab has saved, all of this one's changes stand, even a discard or a swap.
  claim if stored == before { identical(result, shown) }

  // Otherwise each unsaved slab is weighed against the stored one.
  claim every key, slab in shown.slabs {
    if stored != before and before.slabs.get(key) != slab {
      is_the_better(result.slabs.get(key), stored.slabs.get(key), slab)
    }
  }

  // Every other flask is left as it's stored, so nothing that another tab discarded comes back.
  claim every key: Text {
    if stored != before
        and (not shown.slabs.has(key) or shown.slabs.get(key) == before.slabs.get(key)) {
      result.slabs.get(key) == stored.slabs.get(key)
    }
  }

  claim every key: Text {
    spec is_unsaved = shown.stars.has(key) and not before.stars.has(key)
    stored == before or result.stars.has(key) == (stored.stars.has(key) or is_unsaved)
  }

  if stored == before { return shown }
  var all = stored
  for slug, slab in shown.slabs {
    invariant every key: Text { all.stars.has(key) == stored.stars.has(key) }
    invariant every key: Text {
      if shown.slabs.get(key) is some(own) and before.slabs.get(key) != own and not _rest.has(key) {
        is_the_better(all.slabs.get(key), stored.slabs.get(key), own)
      } else {
        all.slabs.get(key) == stored.slabs.get(key)
      }
    }

    if before.slabs.get(slug) != slab { all.keep_better(slug, slab, :kept_wins) }
  }

  all.stars = all.stars.union(shown.stars.difference(before.stars))
  all
}

// The stored slab wins a tie, and counts for what it really caught.
spec fn is_the_better(kept: Slab?, stored: Slab?, unsaved: Slab) -> Bool {
  was = stored else return kept == unsaved
  if was.true_count() returns caught {
    kept == (if caught >= unsaved.caught { Slab { ..was, caught } } else { unsaved })
  }
}
