import ./atlas

fn powered(progress: Progress) -> List<Int> {
  List.filled_by(12, number => Int(number)).filter(number => progress.has_power(number))
}

fn win(edit progress: Progress, number: Size) {
  progress.record(number, atlas.districts[number], atlas.districts[number].solution)
}

test "power spreads across and down, but not round the end of a row" {
  var progress = Progress()
  expect powered(progress) == [0]
  win(edit progress, 0)
  expect powered(progress) == [0, 1, 4]
  win(edit progress, 4)
  expect powered(progress) == [0, 1, 4, 5, 8]
}

test "an unfinished district isn't lit, and a lit one stays so when its lamps come down" {
  var progress = Progress()
  district = atlas.districts[0]
  progress.record(0, district, Rig(2))
  expect progress.lit.is_empty()
  win(edit progress, 0)
  progress.record(0, district, Rig(2))
  expect progress.lit.get(0) == district.solution and progress.latest.get(0) == Rig(2)
  expect json.try_decode<Progress>(json.encode(progress)) == progress
}
