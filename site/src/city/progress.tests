import ./atlas
import ./lots

fn win(edit progress: Progress, number: Size) {
  progress.record(number, atlas.districts[number], atlas.districts[number].solution)
}

test "an unfinished district isn't lit, and a lit one stays so when its lamps come down" {
  var progress = Progress()
  district = atlas.districts[0]
  progress.record(0, district, Rig(2))
  expect progress.lit.is_empty()
  win(edit progress, 0)
  progress.record(0, district, Rig(2))
  expect progress.lit.get(0) == district.solution and progress.latest.get(0) == Rig(2)
  expect json.try_decode<Progress>(json.encode(progress)) == progress
}

// Three districts and two suburbs have been won, and each has its lamps as they were left.
fn veteran() -> Progress {
  var progress = Progress()
  for number in 0..3 { win(edit progress, number) }
  for index in 0..2 {
    progress.add_suburb(index, old_city.drafts[3 + index])
    district = atlas.districts[3 + index]
    progress.record(12 + index, district, district.solution)
  }

  progress
}

fn read_with(progress: Progress, field: Str, value: Str) -> Progress {
  var tree = json.parse(json.encode(progress)).tree()
  expect tree.put(field, json.parse(value).tree())
  Progress.read(tree.json()) else panic("it's an object")
}

const damage = [
  `null`,
  `7`,
  `"oops"`,
  `{}`,
  `[0]`,
  `[0,{"mounts":[{"pole":1,"aim":0},{"pole":1,"aim":9}]}]`,
]

test "one damaged entry of a saved list costs that entry, and nothing else" {
  whole = veteran()
  (field, at) = (each("lit", "latest"), each(0..5))
  var texts = whole.lit.map((number, rig) => json.encode((number, rig)))
  texts[at] = damage[each(0..damage.size)]
  found = read_with(whole, field, json.raw_list(texts))

  (damaged, other) = if field == "lit" {
    (found.lit, found.latest)
  } else {
    (found.latest, found.lit)
  }

  expect damaged.entry_list()
    == whole.lit.entry_list().filter(entry => entry.key != [0, 1, 2, 12, 13][at])
  expect other == whole.lit and found.suburbs == whole.suburbs
}

test "a damaged suburb isn't offered, and the one after it keeps its number and its win" {
  whole = veteran()
  texts = [damage[each(0..damage.size)].text(), json.encode(whole.suburbs[1])]
  found = read_with(whole, "suburbs", json.raw_list(texts))
  expect found.suburbs.size == 2 and found.suburbs[0].checked() is none
  expect found.suburbs[1] == whole.suburbs[1] and found.lit == whole.lit
}

test "a list of the wrong shape costs only that list" {
  found = read_with(veteran(), "latest", each(`{"0":{"mounts":[]}}`, `7`))
  expect found == Progress { ..veteran(), latest: Map() }
}

test "if all the suburbs are lost, their wins go too, so that a new one doesn't start out lit" {
  expect read_with(veteran(), "suburbs", `"oops"`).lit.keys() == [0, 1, 2]
}

test "text that's cut short isn't read, so the page keeps it aside" {
  expect Progress.read(json.encode(veteran()).first_bytes(200)) is none
}

fn stars(progress: Progress) -> List<Size> {
  all = lots.of(atlas.districts.map(district => some(district)), progress.lit, progress.hinted)
  all.filter(lot => lot.has_star()).map(lot => lot.number)
}

type Few = Int where 0 <= it < 2
type Deed = hint(Few) | win(Few) | take_all_down(Few) | reload | survey
type Deeds = List<Deed> where it.size <= 8

test "a district has a star just when it was won before any hint in it" (deeds: Deeds) {
  set_time_limit(2m)
  var progress = Progress()
  for deed in deeds {
    match deed {
      :hint(number) => progress.note_hint(number, atlas.districts[number])
      :win(number) => win(edit progress, number)
      :take_all_down(number) => progress.record(number, atlas.districts[number], Rig(2 + number))
      :reload => progress = Progress.read(json.encode(progress)) else panic("it was just saved")
      :survey => progress.add_suburb(0, old_city.drafts[0])
    }
  }

  for number in 0..2 {
    first = deeds.first_where(deed => deed == :hint(number) or deed == :win(number))
    expect stars(progress).has(number) == (first == Deed.win(number))
  }
}

test "damage to the hints gives no star and costs no win, and other damage leaves them alone" {
  var whole = veteran()
  whole.note_hint(3, atlas.districts[3])
  win(edit whole, 3)
  found = read_with(whole, "hinted", each(`7`, `["oops"]`, `[4,{}]`))
  expect stars(found) == [] and found.lit == whole.lit
  expect stars(read_with(whole, "latest", `7`)) == [0, 1, 2]
}

test "wins from before there were stars have theirs, even if something else is damaged" {
  text = `{"lit":` + json.encode(veteran().lit) + `,"latest":` + each(`[]`, `7`) + `}`
  expect Progress.read(text).map(stars) == [0, 1, 2]

  // JSON's null is read as a missing field.
  expect stars(read_with(veteran(), "hinted", `null`)) == [0, 1, 2]
}

test "a new suburb doesn't inherit the hint of one that was lost" {
  var progress = Progress()
  progress.note_hint(12, atlas.districts[0])
  progress.add_suburb(0, old_city.drafts[0])
  expect progress.hinted.is_empty()
}
