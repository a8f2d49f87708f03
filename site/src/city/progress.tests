import ./atlas

fn win(edit progress: Progress, number: Size) {
  progress.record(number, atlas.districts[number], atlas.districts[number].solution)
}

test "an unfinished district isn't lit, and a lit one stays so when its lamps come down" {
  var progress = Progress()
  district = atlas.districts[0]
  progress.record(0, district, Rig(2))
  expect progress.lit.is_empty()
  win(edit progress, 0)
  progress.record(0, district, Rig(2))
  expect progress.lit.get(0) == district.solution and progress.latest.get(0) == Rig(2)
  expect json.try_decode<Progress>(json.encode(progress)) == progress
}

// Three districts and two suburbs have been won, and each has its lamps as they were left.
fn veteran() -> Progress {
  var progress = Progress()
  for number in 0..3 { win(edit progress, number) }
  for index in 0..2 {
    progress.add_suburb(index, old_city.drafts[3 + index])
    district = atlas.districts[3 + index]
    progress.record(12 + index, district, district.solution)
  }

  progress
}

fn read_with(progress: Progress, field: Str, value: Str) -> Progress {
  var tree = json.parse(json.encode(progress)).tree()
  expect tree.put(field, json.parse(value).tree())
  Progress.read(tree.json()) else panic("it's an object")
}

const damage = [
  `null`,
  `7`,
  `"oops"`,
  `{}`,
  `[0]`,
  `[0,{"mounts":[{"pole":1,"aim":0},{"pole":1,"aim":9}]}]`,
]

test "one damaged entry of a saved list costs that entry, and nothing else" {
  whole = veteran()
  (field, at) = (each("lit", "latest"), each(0..5))
  var texts = whole.lit.map((number, rig) => json.encode((number, rig)))
  texts[at] = damage[each(0..damage.size)]
  found = read_with(whole, field, json.raw_list(texts))

  (damaged, other) = if field == "lit" {
    (found.lit, found.latest)
  } else {
    (found.latest, found.lit)
  }

  expect damaged.entry_list()
    == whole.lit.entry_list().filter(entry => entry.key != [0, 1, 2, 12, 13][at])
  expect other == whole.lit and found.suburbs == whole.suburbs
}

test "a damaged suburb isn't offered, and the one after it keeps its number and its win" {
  whole = veteran()
  texts = [damage[each(0..damage.size)].text(), json.encode(whole.suburbs[1])]
  found = read_with(whole, "suburbs", json.raw_list(texts))
  expect found.suburbs.size == 2 and found.suburbs[0].checked() is none
  expect found.suburbs[1] == whole.suburbs[1] and found.lit == whole.lit
}

test "a list of the wrong shape costs only that list" {
  found = read_with(veteran(), "latest", each(`{"0":{"mounts":[]}}`, `7`))
  expect found == Progress { ..veteran(), latest: Map() }
}

test "if all the suburbs are lost, their wins go too, so that a new one doesn't start out lit" {
  expect read_with(veteran(), "suburbs", `"oops"`).lit.keys() == [0, 1, 2]
}

test "text that's cut short isn't read, so the page keeps it aside" {
  expect Progress.read(json.encode(veteran()).first_bytes(200)) is none
}
