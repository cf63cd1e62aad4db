import ./pins { claiming, old_cabinet, old_collection }

test "a sound cabinet is read as it was saved, in its order, and one that's no cabinet isn't read" {
  expect read_cabinet(old_cabinet).map(it => json.encode(it)) == json.encode(old_collection())
  expect read_cabinet("[]") is none
}

test "reading mends an impossible score and leaves out a blank slab, and keeps the others" {
  var saved = old_collection()
  saved.slabs["1"] = claiming(7)
  saved.slabs["2"] = Slab { ..claiming(0), flecks: [] }
  saved.slabs["3"] = Slab { ..claiming(6), crystals: [] }
  expect read_cabinet(json.encode(saved)) == old_collection()
}

// The slab's text with another value in place of each field in turn, and in place of the whole.
fn damaged_copies(slab: Slab, value: Str) -> List<Text> {
  text = json.encode(slab)
  var copies: List<Text> = [Text(value)]
  for at, byte in text.bytes {
    if byte == ':' {
      copies.push(text[..=at] + value + `,"was":` + text[at + 1..])
    }
  }

  copies
}

test "whatever one entry of a saved cabinet holds, the others are read as they were" {
  set_time_limit(120s)
  value = each("null", "true", "-1", "0", "99999", "1.5", "1e400", `"opal"`, "[]", "[0]", `{}`)
  for damaged in damaged_copies(claiming(3), value) {
    text = old_cabinet.replace(`"12":`, `"2":` + damaged + `,"12":`)
    var cabinet = read_cabinet(text) else Collection {}
    cabinet.discard(:lesson(2))
    expect json.encode(cabinet) == json.encode(old_collection())
  }
}

fn with_stars(cabinet: Str, stars: Str) -> Text {
  cabinet.replace(`{"slabs":`, `{"stars":` + stars + `,"slabs":`)
}

test "a damaged slab costs no star, not even its own flask's" {
  text = with_stars(old_cabinet, `["1","12"]`).replace(`"born":78`, `"born":"?"`)
  cabinet = read_cabinet(text) else Collection {}
  expect cabinet.slabs.keys() == ["12", "wild-6"]
  expect cabinet.has_star(:lesson(1)) and cabinet.has_star(:lesson(12))
}

test "a damaged star costs no slab, and no other star" {
  value = each("null", "true", "1e400", "[0]", `{}`, `"12"`)
  is_one_star = each(true, false)
  stars = if is_one_star { `["12",` + value + "]" } else { Text(value) }
  cabinet = read_cabinet(with_stars(old_cabinet, stars)) else Collection {}
  expect cabinet.slabs == old_collection().slabs
  expect cabinet.has_star(:lesson(12)) == is_one_star and cabinet.stars.size <= 1
}
