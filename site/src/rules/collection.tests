import ./flask { Crystal }
import ./lattice
import ./pins { claiming, old_collection }
import ./puzzle { Fleck }
import ./seed { Seed }

fn scoring(caught: Size) -> Slab { Slab { crystals: [], flecks: [], caught } }

test "the extras are the daily and wild flasks, latest first" {
  var collection = Collection {}
  for slug in ["wild-5", "3", "nonsense", "wild-2", "wild-9"] {
    collection.slabs[slug] = scoring(1)
  }

  collection.discard(:wild(2))
  expect collection.extras() == [:wild(9), :wild(5)]
}

test "the suggestion is the first new lesson, then the first with a flaw, and then none" {
  fleck = Fleck { cell: 9940, mineral: :ruby }
  (flawed, flawless) =
    (Slab { ..scoring(0), flecks: [fleck] }, Slab { ..scoring(1), flecks: [fleck] })
  var collection = Collection {}
  for number in 1..=12 {
    expect collection.suggestion() == :lesson(number)
    collection.slabs["{number}"] = if number == 5 { flawed } else { flawless }
  }

  expect collection.suggestion() == :lesson(5)
  collection.slabs["5"] = flawless
  expect collection.suggestion() is none
}

test "a new slab is weighed against what the kept one really caught" {
  var collection = Collection {}
  collection.slabs["1"] = claiming(each(0, 3, 6, 99))
  collection.offer(:lesson(1), scoring(2))
  expect collection.slabs["1"] == claiming(3)
  collection.slabs["1"] = claiming(99)
  collection.offer(:lesson(1), scoring(3))
  expect collection.slabs["1"] == claiming(3)
  collection.slabs["1"] = claiming(99)
  collection.offer(:lesson(1), scoring(4))
  expect collection.slabs["1"] == scoring(4)
}

test "a slab that the player asks for wins a tie, but not against one that really caught more" {
  var collection = Collection {}
  collection.slabs["1"] = claiming(each(0, 3, 6, 99))
  collection.prefer(:lesson(1), scoring(2))
  expect collection.slabs["1"] == claiming(3)
  collection.slabs["1"] = claiming(99)
  collection.prefer(:lesson(1), scoring(3))
  expect collection.slabs["1"] == scoring(3)
}

test "whatever name an entry has, each of the extras is listed once and has a slab" (number: u8) {
  var collection = old_collection()
  collection.slabs[each("", "wild-", "wild-0", "wild-+", "wild--") + "{number}"] = claiming(3)
  extras = collection.extras()
  expect extras.has(:wild(6)) and Set.of(extras).size == extras.size
  expect extras.all(level => collection.best(level) is not none)
}

// A slab of one ruby, which catches just the ruby flecks of the three.
data Try { facing: lattice.Direction, is_ruby: [Bool; 3] }

fn Try.slab(self) -> Slab {
  ruby = Seed { mineral: :ruby, facing: @facing }
  Slab {
    crystals: [Crystal { seed: ruby, origin: lattice.middle, born: 0 }],
    flecks: @is_ruby.map(is_ruby => Fleck {
      cell: lattice.middle,
      mineral: if is_ruby { :ruby } else { :emerald },
    }),
    caught: @is_ruby.count(is_ruby => is_ruby),
  }
}

test "after Undo, a flask has its best slab, and one from since the discard wins a tie" (
  first: Try,
  meanwhile: [Try?; 2],
) {
  set_time_limit(120s)
  later = meanwhile.filter_map(maybe => maybe?.slab())
  var collection = Collection {}
  collection.offer(:lesson(1), first.slab())
  collection.discard(:lesson(1))
  for slab in later { collection.offer(:lesson(1), slab) }
  collection.restore(:lesson(1), first.slab(), false)
  expect collection.slabs.keys() == ["1"]
  expect collection.slabs.get("1") == first_of_the_best(later + [first.slab()])
}

test "of any run of tries, the cabinet has the first that caught the most" (tries: [Try; 4]) {
  set_time_limit(120s)
  slabs = tries.map(one => one.slab())
  var collection = Collection {}
  for slab in slabs { collection.offer(:lesson(1), slab) }
  expect collection.slabs.get("1") == first_of_the_best(slabs)
}

fn first_of_the_best(slabs: [Slab]) -> Slab? {
  slabs.first_where(slab => slabs.all(other => other.caught <= slab.caught))
}

fn flawless(facing: lattice.Direction) -> Slab { Try { facing, is_ruby: [true; 3] }.slab() }

test "only an unaided Flawless slab earns a star, even if the kept slab stays" {
  var collection = Collection {}
  collection.offer(
    :lesson(1),
    Try { facing: 0, is_ruby: [true, true, false] }.slab(),
    is_unaided: true,
  )
  collection.offer(:lesson(1), flawless(0))
  collection.prefer(:lesson(1), flawless(1))
  expect collection.stars.is_empty()
  collection.offer(:lesson(1), flawless(2), is_unaided: true)
  expect collection.slabs["1"] == flawless(1) and collection.stars == Set.of([Text("1")])
}

test "Undo brings a star back whichever slab stays, and keeps one that was earned since" {
  (was_unaided, is_unaided) = (each(false, true), each(false, true))
  var collection = Collection {}
  collection.offer(:lesson(1), flawless(0), is_unaided: was_unaided)
  had_star = collection.discard(:lesson(1))
  expect collection == Collection {}
  collection.offer(:lesson(1), flawless(1), is_unaided: is_unaided)
  collection.restore(:lesson(1), flawless(0), had_star)
  expect collection.slabs["1"] == flawless(1)
  expect collection.has_star(:lesson(1)) == (was_unaided or is_unaided)
}
