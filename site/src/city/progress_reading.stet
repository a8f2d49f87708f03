// Reads saved progress so that a damaged entry costs only itself, and not every win.
part of progress

// Each list is left as text, so that it can be read whatever has happened to the others.
data Lists {
  lit: json.RawJson?,
  latest: json.RawJson?,
  suburbs: json.RawJson?,
  hinted: json.RawJson?,
}

Lists is Json

// This stands in for a suburb that can't be read, so that those after it keep their numbers. It has
// no lamps, so it never passes its check.
const ruin = Draft { name: "", buildings: [], poles: [], lamps: [] }

// Returns none only if the text isn't a JSON object.
pub fn Progress.read(text: Str) -> Progress? {
  claim if json.try_decode<Progress>(text) is some(whole) {
    result is some(found) and identical(found, whole)
  }

  json.try_decode<Progress>(text) else salvage(try json.try_decode<Lists>(text))
}

fn salvage(lists: Lists) -> Progress {
  // A suburb that's surveyed later never inherits the win of one that was lost.
  claim every number, _ in result.lit { number < old_city.drafts.size + result.suburbs.size }

  suburbs = entries(lists.suburbs).map(entry => json.try_decode<Draft>(entry.text()) else ruin)
  count = old_city.drafts.size + suburbs.size

  // A hint that can't be read might have been anywhere, and no star is given that wasn't earned.
  hinted = json.try_decode<Set<Int>>(lists.hinted?.text() else "[]")
    else Set.of(List.filled_by(count, number => Int(number)))

  Progress { lit: rigs(lists.lit, count), latest: rigs(lists.latest, count), suburbs, hinted }
}

fn rigs(list: json.RawJson?, district_count: Int) -> Map<Int, Rig> {
  var found = Map<Int, Rig>()
  for entry in entries(list) {
    (number, rig) = json.try_decode<(Int, Rig)>(entry.text()) else continue
    if number < district_count { found[number] = rig }
  }

  found
}

fn entries(list: json.RawJson?) -> List<json.RawJson> {
  json.try_decode<List<json.RawJson>>(list?.text() else "[]") else []
}
