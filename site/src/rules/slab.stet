// The picture that a try leaves, and its score.
import json { Json }
import ./flask { Crystal, Flask, is_behind, leaves_room, longest_growth, same_crystals_same_slab }
import ./grade { Grade }
import ./lattice
import ./puzzle { Fleck, count_caught }

// A slab is kept as its seeds and flecks, and grown again to be looked at. That takes little room,
// and doesn't depend on how its puzzle was designed.
pub data Slab { crystals: List<Crystal>, flecks: List<Fleck>, caught: Size }
  where @crystals.all(crystal => lattice.is_inside(crystal.origin))

pub Slab is Json

pub fn Slab.grade(self) -> Grade { Grade.of(@caught, @flecks.size) }

pub fn Slab.summary(self) -> Text { "{@grade().title} · {@caught} of {@flecks.size} flecks" }

pub fn Slab.regrown(self) -> Flask {
  // Even one that was edited by hand finishes growing.
  claim terminates
  claim result.is_solid() == not @crystals.is_empty()

  // One that was played grows again just as it did then.
  claim every played: Flask {
    if played.is_solid() and played.crystals == @crystals { result.is_same_slab(played) }
  }

  var flask = Flask()
  for at, crystal in @crystals {
    invariant every played: Flask {
      if played.crystals == @crystals { is_behind(flask, played, at) }
    }

    while flask.is_growing() and flask.now < crystal.born { flask.grow() }

    prove every played: Flask {
      if played.crystals == @crystals {
        flask.now == crystal.born and flask.owner(crystal.origin) is none
      }
    } by {
      leaves_room(flask, played, at)
    }

    _ = flask.drop(crystal.seed, crystal.origin)
  }

  while flask.is_growing() {
    decreases longest_growth - flask.now

    flask.grow()
  }

  prove every played: Flask {
    if played.is_solid() and played.crystals == @crystals { flask.is_same_slab(played) }
  } by {
    same_crystals_same_slab(flask, played)
  }

  flask
}

// What `caught` should be. Saved text may say anything, but finding out means growing the slab.
pub fn Slab.true_count(self) -> Size {
  claim if @regrown() returns flask {
    result == @flecks.count(fleck => flask.mineral_at(fleck.cell) == fleck.mineral)
  }

  count_caught(@flecks, @regrown())
}
