// The finished slabs that the player keeps.
import json { Json }
import ./flask { Crystal, Flask, is_behind, leaves_room, longest_growth, same_crystals_same_slab }
import ./grade { Grade }
import ./lattice
import ./level { Level, all_lessons }
import ./puzzle { Fleck }

// A slab is kept as its seeds and flecks, and grown again to be looked at. That takes little room,
// and doesn't depend on how its puzzle was designed.
pub data Slab { crystals: List<Crystal>, flecks: List<Fleck>, caught: Size }
  where @crystals.all(crystal => lattice.is_inside(crystal.origin))

pub Slab is Json

pub fn Slab.grade(self) -> Grade { Grade.of(@caught, @flecks.size) }

pub fn Slab.summary(self) -> Text { "{@grade().title} · {@caught} of {@flecks.size} flecks" }

pub fn Slab.regrown(self) -> Flask {
  // Even one that was edited by hand finishes growing.
  claim terminates
  claim result.is_solid() == not @crystals.is_empty()

  // One that was played grows again just as it did then.
  claim every played: Flask {
    if played.is_solid() and played.crystals == @crystals { result.is_same_slab(played) }
  }

  var flask = Flask()
  for at, crystal in @crystals {
    invariant every played: Flask {
      if played.crystals == @crystals { is_behind(flask, played, at) }
    }

    while flask.is_growing() and flask.now < crystal.born {
      invariant every played: Flask {
        if played.crystals == @crystals { is_behind(flask, played, at) }
      }

      flask.grow()
    }

    prove every played: Flask {
      if played.crystals == @crystals {
        flask.now == crystal.born and flask.owner(crystal.origin) is none
      }
    } by {
      leaves_room(flask, played, at)
    }

    _ = flask.drop(crystal.seed, crystal.origin)
  }

  while flask.is_growing() {
    decreases longest_growth - flask.now

    flask.grow()
  }

  prove every played: Flask {
    if played.is_solid() and played.crystals == @crystals { flask.is_same_slab(played) }
  } by {
    same_crystals_same_slab(flask, played)
  }

  flask
}

// The best slab of each level, by the level's slug.
pub data Collection { slabs: Map<Text, Slab> = Map() }
pub Collection is Json

// A slab takes the place of one that caught no more flecks than it did.
pub fn Collection.keep(edit self, slug: Str, take slab: Slab) {
  spec is_outdone = (old @slabs).get(slug) is some(best) and best.caught > (old slab).caught
  claim if is_outdone { identical(self, old self) } else { @slabs.get(slug) == old slab }

  // Playing again never costs the player a better slab, or the slab of another level.
  claim every key, was in old @slabs { @slabs.get(key) is some(now) and now.caught >= was.caught }
  claim every key, was in old @slabs { key == slug or @slabs.get(key) == was }

  if @slabs.get(slug) is some(best) and best.caught > slab.caught { return }
  @slabs[slug] = slab
}

pub fn Collection.discard(edit self, slug: Str) { @slabs.retain((key, _) => key != slug) }

pub fn Collection.best(self, level: Level) -> read Slab? { @slabs.get(level.slug()) }

pub fn Collection.is_flawless(self, level: Level) -> Bool { @best(level)?.grade() == :flawless }

// The lesson to play next: the first that's never been finished, or else the first that isn't
// flawless.
pub fn Collection.suggestion(self) -> Level? {
  if all_lessons().first_where(level => @best(level) is none) is some(level) { return level }
  all_lessons().first_where(level => not @is_flawless(level))
}

// The daily and wild flasks that have a slab, with the latest to be added first.
pub fn Collection.extras(self) -> List<Level> {
  @slabs.keys()
    .filter_map(slug => Level.from_slug(slug))
    .filter(level => level is not :lesson(_))
    .reversed()
}
