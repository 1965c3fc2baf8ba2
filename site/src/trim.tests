import ./helpers/plain_trim { model_orders }

// A picture has a color's initial for each painted cell.
fn road_of(picture: [Str]) -> Road {
  var road = Road([])
  for row, line in picture {
    for column, letter in line.bytes {
      if Color.all.first_where(it => it.name[0] == letter) is some(color) {
        road.paint(Cell { column, row }, color)
      }
    }
  }

  road
}

// The same picture with an initial for each guide cell, and a dash for each cell of the margin.
fn orders_for(picture: [Str]) -> List<Text> {
  road = Road(guides_for(road_of(picture)))
  List.filled_by(picture.size, row => {
    letters = List.filled_by(picture[row].size, column => {
      match road.surface(Cell { column, row }).order {
        :guide(color) => color.name[..1]
        :margin => "-"
        :bare => "."
      }
    })

    letters.join("")
  })
}

test "one cell is trimmed all round, only once, and the margin follows what's left" {
  expect orders_for(["wwwww..", "wwwww..", "wwwww..", "wwwww..", "wwwww.."])
    == ["------.", "-www--.", "-www--.", "-www--.", "------."]
}

test "a bare diagonal doesn't put a cell on the edge, and a hole beside it does" {
  expect orders_for([".r.", "rrr", ".r."]) == ["---", "-r-", "---"]
  expect orders_for(["bbbbb", "bbbbb", "bb.bb", "bbbbb", "bbbbb"])
    == ["-----", "-b-b-", "-----", "-b-b-", "-----"]
}

test "no gap opens where two colors meet" {
  expect orders_for(["wwrrb", "wwrrb", "yyyyy"]) == ["-----", "-wrr-", "-----"]
}

test "paint that's all edge is ordered whole, unless any other has an inner cell" {
  expect orders_for(["wwr...", "wwr..."]) == ["wwr--.", "wwr--."]
  expect orders_for(["..b.", "wbbb", "..b."]) == ["----", "--b-", "----"]
}

test "a sliver that's left beyond the margin isn't ordered, and keeps a margin of its own" {
  expect orders_for(["www......r...", "www......r...", "www......r..."])
    == ["----...-----.", "-w--...-----.", "----...-----."]
}

expect orders_for(["..."]) == ["..."]

type Place = Int where -6 <= it <= 6
type Length = Int where 1 <= it <= 5

test "any blots give the orders that a plain model does, and the same blots score 100" (
  blots: List<(Place, Place, Length, Length, Color)>,
) {
  var road = Road([]), tops = Map<Cell, Color>()
  for (left, top, width, height, color) in blots {
    for i in 0..width * height {
      cell = Cell { column: left + i % width, row: top + i / width }
      road.paint(cell, color)
      tops[cell] = color
    }
  }

  var job = Road(guides_for(road))
  expect Map.of(job.cells.keys(), cell => (cell, job.surface(cell).order)) == model_orders(tops)
  for cell, color in tops { job.paint(cell, color) }
  expect job.tally().stray == 0 and (job.tally().score() == 100) == not blots.is_empty()
}
