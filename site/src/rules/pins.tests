// What players already hold: links to flasks, and slabs in their cabinets. These values were
// recorded from the game as it was shipped. If one of these tests fails, a change has given
// someone's link another flask or redrawn their slab, so mend the change and leave the values
// alone.
import crc
import json
import ./collection { Collection }
import ./lattice { cell_count }
import ./level { Level }
import ./point { Point }
import ./slab { Slab }

fn checksum(words: [Text]) -> u32 { crc.crc32(0, words.join(" ")) }

// A flask's solution, and checksums of its seeds, its dropper's path and its flecks.
fn flask_behind(slug: Str) -> (List<Int>, u32, u32, u32) {
  puzzle = (Level.from_slug(slug) else panic("it's a level")).puzzle()
  route = puzzle.setup.route
  (
    puzzle.solution,
    checksum(puzzle.setup.seeds.map(seed => "{seed.mineral.name}/{seed.facing}")),
    checksum(List.filled_by(route.lap(), tick => "{route.cell_at(tick)}")),
    checksum(puzzle.flecks.map(fleck => "{fleck.mineral.name}/{fleck.cell}")),
  )
}

test flask_behind {
  "1"          => ([271, 420], 3737687875, 1712052215, 646744209)
  "2"          => ([207, 297], 2670270225, 1037366345, 3172357993)
  "3"          => ([290, 371, 450], 2934275294, 1271676259, 4282838308)
  "4"          => ([257, 366, 428], 2963466729, 3816859583, 1852896236)
  "5"          => ([218, 320, 382], 3505834830, 1661378647, 1028855526)
  "6"          => ([285, 352, 454, 574], 2751468176, 4262326695, 3507403740)
  "7"          => ([224, 318, 441, 502], 1116451727, 1341540512, 3332989513)
  "8"          => ([277, 349, 450, 599], 3509035197, 1819942029, 3951613740)
  "9"          => ([203, 269, 393, 503, 595], 280542975, 320590375, 8032775)
  "10"         => ([261, 339, 399, 459, 518], 1023691090, 843394624, 3074827059)
  "11"         => ([266, 340, 439, 513, 599, 705], 2037366081, 1011898421, 3992573824)
  "12"         => ([208, 276, 354, 440, 507, 587, 662], 3932493216, 2584882074, 53599518)
  "wild-0"     => ([285, 342, 406, 520, 634], 2759107652, 3270224623, 937481070)
  "wild-3"     => ([221, 276, 394, 503, 573], 1007290936, 2838095855, 1542202840)
  "wild-4821"  => ([190, 268, 391, 538], 1031604607, 2759785632, 2498907159)
  // This is one of nine wild flasks for which every draft is short of flecks.
  "wild-11739" => ([275, 397, 466, 592, 716], 4002754388, 241830350, 1959851400)
  "wild-99999" => ([269, 348, 460, 524, 620], 2883740083, 3539465138, 319350158)
  "0000-01-01" => ([216, 294, 397, 503], 2074965137, 1961992731, 4238477253)
  "2027-01-09" => ([241, 331, 448, 542], 3599189038, 3278714559, 2936681512)
  "2028-02-29" => ([267, 366, 494, 644], 327060975, 3627015736, 1997363557)
  "9999-12-31" => ([288, 404, 534, 674], 3178257156, 627349707, 2339065195)
}

// Few flasks take the designer's rarer turns, such as a second draft, so this pins many more.
test "a run of wild flasks and a run of days are the ones that they were" {
  set_time_limit(120s)
  slugs = List.filled_by(31, i => "wild-{100 + i}")
    + List.filled_by(31, i => "2027-03-{(i + 1).zero_pad(2)}")
  expect checksum(slugs.map(slug => json.encode(flask_behind(slug)))) == 302896376
}

pub const old_cabinet: Str = embed "old_cabinet.json"

pub fn old_collection() -> Collection { json.decode<Collection>(old_cabinet) }

// The first lesson's old slab, which really caught 3 of 6, with this as its saved score.
pub fn claiming(caught: Size) -> Slab { Slab { ..old_collection().slabs["1"], caught } }

// The area of each crystal, and a checksum of where each cell is, whose it is and when it set.
fn slab_grown_from_save(slug: Str) -> (Text, List<Int>, u32) {
  slab = old_collection().slabs.get(slug) else panic("it was saved")
  flask = slab.regrown()
  var areas = List.filled(slab.crystals.size, 0), cells = List<Text>()
  for cell in 0..cell_count {
    arrival = flask.arrivals[cell] else continue
    areas[arrival.crystal] += 1
    Point { x, y } = lattice.center(cell)
    cells.push("{x.to_fixed(2)},{y.to_fixed(2)}/{arrival.crystal}/{arrival.tick}")
  }

  (slab.summary(), areas, checksum(cells))
}

test slab_grown_from_save {
  "1"      => ("Cloudy · 3 of 6 flecks", [5383, 7674], 2847964682)
  "12"     => ("Cloudy · 3 of 21 flecks", [3239, 4222, 2085, 3277, 105, 129], 556982137)
  "wild-6" => ("Fine · 17 of 20 flecks", [3796, 3987, 2007, 2462, 805], 2634417221)
}
