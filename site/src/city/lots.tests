import ./atlas

fn wins_of(numbers: [Int]) -> Map<Int, Rig> {
  Map.of(numbers, number => (number, atlas.districts[number].solution))
}

fn powered(wins: Map<Int, Rig>) -> List<Size> {
  all = of(atlas.districts.map(district => some(district)), wins, Set())
  all.filter(lot => lot.supply != :cut_off).map(lot => lot.number)
}

test "power spreads across and down, but not round the end of a row" {
  expect powered(wins_of([])) == [0]
  expect powered(wins_of([0])) == [0, 1, 4]
  expect powered(wins_of([0, 4])) == [0, 1, 4, 5, 8]
}

test "a saved win passes on no power if it doesn't win, or its district is missing" {
  var wins = wins_of([0])
  wins[each(4, 12, -1)] = Rig(3)
  expect powered(wins) == [0, 1, 4]
}
