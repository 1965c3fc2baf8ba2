// The town's orders. Each has a route that does it well, so none asks for the impossible.
import math { pi, tau }
import ./bicycle { Pose }
import ./guide { Guide, curved, straight }
import ./jobs { Note, Plan }
import ./paint { Color }
import ./puddle { Puddle, spill, water }
import ./ride { Course }
import ./route { Leg }
import ./vector { Vector, polar, xy }
import ./wheel { circumference }

pub table TownJob | title: Str {
  center_line     | "Center line"
  there_and_back  | "There and back"
  long_bend       | "The long bend"
  double_time     | "Double time"
  top_coat        | "Top coat"
  zebra           | "Zebra crossing"
  roundabouts     | "Roundabouts"
  free_ride       | "Free ride"
}

pub fn TownJob.is_scored(self) -> Bool { self != :free_ride }

pub fn TownJob.plan(self) -> Plan {
  match self {
    :center_line => center_line()
    :there_and_back => there_and_back()
    :long_bend => long_bend()
    :double_time => double_time()
    :top_coat => top_coat()
    :zebra => zebra()
    :roundabouts => roundabouts()
    :free_ride => free_ride()
  }
}

// A row of dashes that runs east, given the middle of the first.
fn lane(
  color: Color,
  first: Vector,
  count: Size,
  length: F64 = 32.0,
  width: F64 = 8.0,
  spacing: F64 = circumference,
) -> List<Guide> {
  List.filled_by(count, i => {
    middle = first + xy(spacing * F64(i), 0)
    straight(color, middle - xy(length / 2.0, 0), middle + xy(length / 2.0, 0), width: width)
  })
}

// The repeats of a spill that's at an angle on a circle. `way` is 1 for clockwise, or else -1.
fn ring(
  color: Color,
  center: Vector,
  radius: F64,
  spill_angle: F64,
  way: F64,
  count: Size,
  length: F64,
) -> List<Guide> {
  List.filled_by(count, i => {
    middle = spill_angle + way * F64(i + 1) * circumference / radius
    curved(color, center, radius, middle - length / 2.0 / radius, middle + length / 2.0 / radius)
  })
}

// A loop that comes back along the line that it left by.
fn about_turn() -> List<Leg> { [:left(56, 60), :right(56, 300), :left(56, 60)] }

pub const center_line_start = Pose(xy(90, 280), 0)

fn center_line() -> Plan {
  Plan {
    brief: "Ride straight through the white spill. Its patch comes round once in every turn of the wheel. Stop after the last guide.",
    course: Course {
      start: center_line_start,
      puddles: [spill(:white, xy(160, 280), 40, 38)],
      guides: lane(:white, xy(256, 280), 7),
    },
    route: :legs([:ahead(806)]),
    notes: [
      Note { text: "through here", at: xy(160, 216) },
      Note { text: "stop", at: xy(884, 216) },
    ],
  }
}

fn there_and_back() -> Plan {
  Plan {
    brief: "Print the white lane, and wash what's left off your tires. Then turn round and bring the yellow one home.",
    course: Course {
      start: Pose(xy(80, 130), 0.3),
      puddles: [
        spill(:white, xy(208, 180), 40, 38),
        water(xy(796, 184), 150, 110),
        spill(:yellow, xy(704, 380), 40, 38),
      ],
      guides: lane(:white, xy(304, 180), 5) + lane(:yellow, xy(128, 380), 6),
    },
    route: :legs([
      :toward(xy(150, 172)),
      :toward(xy(186, 180)),
      :toward(xy(800, 180)),
      :right(100, 180),
      :toward(xy(62, 380)),
    ]),
    notes: [Note { text: "wash", at: xy(796, 100) }],
  }
}

fn long_bend() -> Plan {
  (center, radius) = (xy(480, 560), 400.0)
  start = pi + 0.26
  (blue, white) = (start + 100.0 / radius, start + 148.0 / radius)
  Plan {
    brief: "One tire can carry two colors, each on its own patch. Pick up both, and hold a steady curve.",
    course: Course {
      start: Pose(center + polar(start, radius), start + pi / 2.0),
      puddles: [
        spill(:blue, center + polar(blue, radius), 36, 36),
        spill(:white, center + polar(white, radius), 36, 36),
      ],
      guides: ring(:blue, center, radius, blue, 1, 8, 28)
        + ring(:white, center, radius, white, 1, 8, 28),
    },
    route: :legs([:right(radius, 144)]),
  }
}

fn double_time() -> Plan {
  Plan {
    brief: "These dashes come twice as often. Once both wheels are through the paint, skid until the rear tire's dashes fall between the front's.",
    course: Course {
      start: Pose(xy(80, 280), 0),
      puddles: [spill(:yellow, xy(144, 280), 30, 40)],
      guides: lane(:yellow, xy(240, 280), 15, length: 24, spacing: 48),
    },
    route: :legs([:ahead(140), :skid(48), :ahead(664)]),
    notes: [Note { text: "skid about here", at: xy(236, 216) }],
  }
}

fn top_coat() -> Plan {
  Plan {
    brief: "Only the top color counts. Print red all the way along, then come back with white, and stop before you cover too much.",
    course: Course {
      start: Pose(xy(66, 280), 0),
      puddles: [
        spill(:red, xy(120, 280), 56, 40),
        spill(:white, xy(696, 280), 56, 40),
        water(xy(840, 280), 190, 190),
      ],
      guides: lane(:red, xy(216, 280), 3, length: 48) + lane(:white, xy(504, 280), 2, length: 48),
    },
    route: :legs([Leg.ahead(710)] + about_turn() + [Leg.toward(xy(452, 280))]),
    notes: [Note { text: "turn round", at: xy(840, 150) }],
  }
}

fn zebra() -> Plan {
  var route: List<Leg> = [:toward(xy(770, 262))]
  for (from, to, y) in [(730.0, 190.0, 274.0), (230.0, 770.0, 286.0), (730.0, 190.0, 298.0)] {
    route += about_turn() + [Leg.toward(xy(from, y)), Leg.toward(xy(to, y))]
  }

  Plan {
    brief: "The bars are wider than a tire. Cross three or four times, side by side, and turn round in the water.",
    course: Course {
      start: Pose(xy(120, 262), 0),
      puddles: [264.0, 312.0, 648.0, 696.0].map(x => spill(:white, xy(x, 280), 28, 108))
        + [water(xy(130, 280), 216, 200), water(xy(830, 280), 216, 200)],
      guides: lane(:white, xy(360, 280), 6, length: 24, width: 48, spacing: 48),
    },
    route: :legs(route),
  }
}

fn roundabouts() -> Plan {
  (west, east) = (xy(270, 250), xy(730, 250))
  (outer, inner) = (5.0 * circumference / tau, 4.0 * circumference / tau)
  var course = Course {
    start: Pose(west + xy(-170, outer), 0),
    puddles: [water(xy(470, 256.0 + outer), 250, 84)],
    guides: [],
  }

  for (center, outside, inside) in [
    (west, Color.white, Color.yellow),
    (east, Color.blue, Color.red),
  ] {
    course.puddles.push(spill(outside, center + xy(outer + 4.0, 0), 24, 68))
    course.puddles.push(spill(inside, center + xy(0, 4.0 - inner), 58, 22))
    course.guides += ring(outside, center, outer, 0, -1, 4, 48)
    course.guides += ring(inside, center, inner, -pi / 2.0, -1, 3, 44)
  }

  Plan {
    brief: "The rear wheel cuts inside the front. Ride each outer ring counterclockwise, so each tire finds its own spill. Go a little wide, and round twice.",
    course,
    route: :legs([:ahead(170), :left(outer, 720), :ahead(460), :left(outer, 630)]),
  }
}

// The foreman draws a butterfly, whose loops each have a spill on the shoulder.
fn free_ride() -> Plan {
  center = xy(480, 280)
  var route: List<Leg> = [:ahead(60)]
  var puddles: List<Puddle> = [water(xy(480, 500), 150, 76)]
  for loop_number, color in [Color.white, Color.yellow, Color.red, Color.blue, Color.yellow] {
    radius = F64(6 + 2 * loop_number) * circumference / tau
    route += [Leg.left(radius, 360), Leg.right(radius, 360)]
    for side in [-1.0, 1.0] {
      puddles.push(
        spill(color, center + xy(side, 0) * radius + polar(side * 0.1 - pi / 2.0, radius), 56, 30)
      )
    }
  }

  Plan {
    brief: "No guides and no score. Loop through the colors, skid, wash, and make a print of your own.",
    course: Course { start: Pose(center + xy(0, 60), -pi / 2.0), puddles, guides: [] },
    route: :legs(route + [Leg.ahead(220)]),
  }
}
