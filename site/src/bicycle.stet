// The front wheel goes where it's pointed, and drags the rear wheel after it.
import json { Json }
import math { pi, tau }
import ./paint { Color }
import ./puddle { Puddle, ground_at }
import ./square
import ./tire { patch_count, rib_count }
import ./vector { Vector, polar, turn_between }
import ./wheel { Mark, Stride, Wheel, circumference, paint_in, patch_length, tire_width }

// The axles are three wheel radii apart. So when the front wheel rides a circle of five turns, the
// rear one rides a circle of just four, and both print over their own dashes on the next lap.
pub const wheelbase = 3.0 * circumference / tau

// The handlebars turn this far to either side.
pub const full_lock = 0.38 * pi

// Where the two wheels touch the ground, and which way the front one points.
pub data Pose { front: Vector, rear: Vector, heading: F64 }

pub fn Pose.new(front: Vector, heading: F64) -> Pose {
  Pose { front, rear: front - polar(heading, wheelbase), heading }
}

pub fn Pose.frame_angle(self) -> F64 { (@front - @rear).angle() }

// Points the front wheel as near to a heading as the handlebars allow.
pub fn Pose.steered(self, heading: F64) -> Pose {
  frame = @frame_angle()
  Pose { ..self, heading: frame + turn_between(frame, heading).clamp(-full_lock, full_lock) }
}

// At the curb, the front wheel slides along it.
pub fn Pose.rolled(self, distance: F64) -> Pose {
  front = square.keep_inside(@front + polar(@heading, distance), tire_width)
  Pose { ..self, front, rear: front - (front - @rear).unit() * wheelbase }
}

// Where one move takes the bicycle.
pub fn Pose.moved(self, heading: F64) -> Pose { @steered(heading).rolled(patch_length) }

// A wheel that's nearly square to the curb would creep along it for a long time. So one that slides
// less than this in a move, as it does within about 14 degrees of square, counts as stopped.
const least_slide = patch_length / 4.0

pub fn Pose.is_stopped_by_curb(self, heading: F64) -> Bool {
  (@moved(heading).front - @front).length() < least_slide
}

fn Pose.front_stride(self, next: Pose) -> Stride {
  Stride { from: @front, to: next.front, facing: polar(next.heading, 1) }
}

fn Pose.rear_stride(self, next: Pose, is_locked: Bool) -> Stride {
  Stride { from: @rear, to: next.rear, facing: (next.front - next.rear).unit(), is_locked }
}

// One step of a ride, which takes the front wheel a patch's length.
pub data Move { heading: F64, is_skidding: Bool = false } where heading.is_finite()
Move is Json

pub data Bicycle { pose: Pose, front: Wheel = Wheel(), rear: Wheel = Wheel() }

// The whole rule of a move. Each wheel goes on from its own place with its own paint, and both meet
// all of the puddles. The front wheel's marks come first.
pub spec fn Bicycle.comes_of(
  self,
  before: Bicycle,
  move: Move,
  puddles: [Puddle],
  marks: [Mark],
) -> Bool {
  front = Stride { from: before.pose.front, to: @pose.front, facing: polar(@pose.heading, 1) }
  rear = Stride {
    from: before.pose.rear,
    to: @pose.rear,
    facing: (@pose.front - @pose.rear).unit(),
    is_locked: move.is_skidding,
  }

  identical(@pose, before.pose.steered(move.heading).rolled(patch_length))
    and any split in 0..=marks.size {
      @front.comes_of(before.front, front, puddles, marks[..split])
        and @rear.comes_of(before.rear, rear, puddles, marks[split..])
    }
}

// Makes a move, and returns what the tires print.
pub fn Bicycle.advance(edit self, move: Move, puddles: [Puddle]) -> List<Mark> {
  claim @comes_of(old self, move, puddles, result)

  // Paint never moves round a tire, or from one tire to the other.
  claim every patch in 0..patch_count {
    (patch / rib_count == @front.sector
        or @front.tire.patches[patch] == old @front.tire.patches[patch])
      and (patch / rib_count == @rear.sector
        or @rear.tire.patches[patch] == old @rear.tire.patches[patch])
  }

  claim every mark in result { ground_at(puddles, mark.at) == :dry }

  // A skid locks the rear wheel.
  claim if move.is_skidding { @rear.sector == old @rear.sector }
  claim every color: Color {
    @laid(color) == (old self).laid(color) + paint_in(result, color)
  }

  next = @pose.moved(move.heading)
  front_marks = @front.travel(@pose.front_stride(next), puddles)
  rear_marks = @rear.travel(@pose.rear_stride(next, move.is_skidding), puddles)
  @pose = next
  prove identical((front_marks + rear_marks)[front_marks.size..], rear_marks)
  front_marks + rear_marks
}

pub spec fn Bicycle.laid(self, color: Color) -> Int {
  @front.tire.laid(color) + @rear.tire.laid(color)
}

pub spec fn Bicycle.picked(self, color: Color) -> Int {
  @front.tire.picked(color) + @rear.tire.picked(color)
}
