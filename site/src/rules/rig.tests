fn on(pole: Size, aim: Bearing) -> Mount { Mount { pole, aim } }

test "a lamp from the tray sends the pole's old lamp back there" {
  var rig = Rig(2)
  rig.hang(0, on(4, 10))
  rig.hang(1, on(4, 20))
  expect rig.mounts == [none, some(on(4, 20))]
  expect rig.first_spare() == 0 and rig.lamp_on(4) == 1
}

test "a lamp from another pole trades places with the one that's there" {
  var rig = Rig(2)
  rig.hang(0, on(4, 10))
  rig.hang(1, on(5, 20))
  rig.hang(0, on(5, 30))
  expect rig.mounts == [some(on(5, 30)), some(on(4, 10))]
  expect rig.first_spare() is none
}

test "a lamp that's been taken down can't be turned" {
  var rig = Rig(1)
  rig.hang(0, on(4, 10))
  rig.swivel(0, 99)
  expect rig.mounts == [some(on(4, 99))]
  rig.take_down(0)
  rig.swivel(0, 50)
  expect rig == Rig(1)
}

test "saved text can't put two lamps on one pole" {
  apart = `{"mounts":[{"pole":1,"aim":0},{"pole":2,"aim":0}]}`
  expect json.try_decode<Rig>(apart) is not none
  expect json.try_decode<Rig>(apart.replace("2", "1")) is none
}
