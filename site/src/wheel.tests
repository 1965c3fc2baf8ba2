import ./puddle { spill, water }
import ./vector { xy }

// This covers the whole width of a tire on the x axis, from about 15 to 25.
const small_spill = spill(:white, xy(20, 0), 10, 60)

fn roll(
  edit wheel: Wheel,
  from: Int,
  to: Int,
  puddles: [Puddle],
  is_locked: Bool = false,
) -> List<Mark> {
  var marks = List<Mark>()
  for x in from..to by 2 {
    stride = Stride { from: xy(F64(x), 0), to: xy(F64(x + 2), 0), facing: xy(1, 0), is_locked }
    marks.append(wheel.travel(stride, puddles))
  }

  marks
}

// Where the leftmost rib printed.
fn places(marks: [Mark]) -> List<F64> {
  marks.filter(mark => mark.patch % rib_count == 0).map(mark => mark.at.x)
}

test "a small spill comes back once in every turn, and fades" {
  var wheel = Wheel()
  marks = roll(edit wheel, 0, 230, [small_spill])
  expect places(marks) == [112, 114, 116, 118, 120, 208, 210, 212, 214, 216]
  expect marks.all(mark => mark.dab.amount == if mark.at.x < 150.0 { 50 } else { 43 })
}

test "a spill that's only grazed prints only that edge of the tire" {
  var wheel = Wheel()
  marks = roll(edit wheel, 0, 130, [spill(:red, xy(20, 13), 30, 20)])
  expect not marks.is_empty() and marks.all(mark => mark.at.y == 4.5)
}

test "a skid puts off the next dash by its own length" {
  var wheel = Wheel()
  expect roll(edit wheel, 0, 40, [small_spill]).is_empty()
  expect roll(edit wheel, 40, 70, [small_spill], is_locked: true).is_empty()
  expect places(roll(edit wheel, 70, 160, [small_spill])) == [142, 144, 146, 148, 150]
}

test "a skid on a wet patch smears that patch dry, and no other" {
  var wheel = Wheel()
  _ = roll(edit wheel, 0, 112, [small_spill])
  smear = roll(edit wheel, 112, 160, [small_spill], is_locked: true)
  expect places(smear) == [114, 116, 118, 120, 122, 124, 126]
  expect places(roll(edit wheel, 160, 200, [small_spill])) == [162, 164, 166, 168]
}

test "water washes only the part of the tire that goes through it" {
  var missed = Wheel(), washed = Wheel()
  expect places(roll(edit missed, 0, 130, [small_spill, water(xy(70, 0), 30, 60)])).size == 5
  expect roll(edit washed, 0, 400, [small_spill, water(xy(116, 0), 30, 60)]).is_empty()
}

// Each leg is a speed, of up to a patch's length either way, and a number of strides.
test "rolled to and fro, a spill's paint prints only whole turns from it" (legs: List<(i8, u8)>) {
  var wheel = Wheel(), x = 40.0
  _ = roll(edit wheel, 0, 40, [small_spill])
  for (speed, strides) in legs {
    for _ in 0..strides {
      next = x + F64(speed) / 64.0
      stride = Stride { from: xy(x, 0), to: xy(next, 0), facing: xy(1, 0) }
      for mark in wheel.travel(stride, [small_spill]) {
        expect 15.0 < mark.at.x.floor_mod(circumference) < 25.0
      }

      x = next
    }
  }
}
