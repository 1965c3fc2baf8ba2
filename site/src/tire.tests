fn print_until_dry(edit tire: Tire, at: PatchIndex) -> List<Dab> {
  var prints = List<Dab>()
  while tire.touch(at, :dry) is some(dab) { prints.push(dab) }
  prints
}

test "a patch prints eight times, fainter each time, and gives just what it took" {
  var tire = Tire()
  expect tire.touch(5, :spill(:red)) is none
  prints = print_until_dry(edit tire, 5)
  expect prints.map(dab => dab.amount) == [50, 43, 37, 31, 27, 23, 20, 9]
  expect prints.all(dab => dab.color == :red)
  expect tire.picked(:red) == 240 and tire.laid(:red) == 240
}

test "the patches beside a wet one stay clean" {
  var tire = Tire()
  _ = tire.touch(5, :spill(:red))
  expect tire.touch(4, :dry) is none and tire.touch(6, :dry) is none
}

test "a second spill replaces a patch's color, and water washes it off" {
  var tire = Tire()
  _ = tire.touch(0, :spill(:red))
  _ = tire.touch(0, :spill(:blue))
  expect tire.touch(0, :dry) == Dab { color: :blue, amount: 50 }
  _ = tire.touch(0, :water)
  expect tire.touch(0, :dry) is none
}

test "standing in a spill only tops a patch up" {
  var tire = Tire()
  for _ in 0..3 { _ = tire.touch(0, :spill(:white)) }
  expect tire.picked(:white) == 240
}
