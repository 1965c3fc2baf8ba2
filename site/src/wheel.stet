// A wheel decides which part of its tire meets the ground, and where.
import ./paint { Color, Dab, amount_of }
import ./puddle { Puddle, ground_at }
import ./tire { PatchIndex, Tire, left_after, patch_count, print_of, rib_count, sector_count }
import ./vector { Vector }

pub const patch_length = 2.0
pub const patch_width = 3.0
pub const tire_width = patch_width * F64(rib_count)
pub const circumference = patch_length * F64(sector_count)

pub type Sector = Int where 0 <= it < sector_count

// What one patch printed. `along` is the way that its wheel was facing, with a length of 1.
pub data Mark { at: Vector, along: Vector, patch: PatchIndex, dab: Dab }

// One move of a wheel. `facing` has a length of 1, and is the way that the wheel goes, except where
// the curb pushes it sideways or backward. A wheel that's locked slides along on the same sector.
pub data Stride { from: Vector, to: Vector, facing: Vector, is_locked: Bool = false }

pub type Wheel {
  pub readonly tire: Tire = Tire(),
  // This sector is at the bottom, on the ground.
  pub readonly sector: Sector = 0,
  // The wheel is this far ahead of where that sector was pressed to the ground, or behind if it's
  // negative.
  slack: F64 = 0.0,
}

pub fn Wheel.new() -> Wheel { Wheel {} }

pub spec fn paint_in(marks: [Mark], color: Color) -> Int {
  marks.sum(mark => amount_of(mark.dab, color))
}

// How far a rib is to the right of the middle of its tire.
pub fn rib_offset(rib: Int) -> F64 { (F64(rib) + 0.5) * patch_width - tire_width / 2.0 }

// Where a rib met the ground, if its wheel has gone on by `slack` since, either way.
spec fn place_of(rib: Int, slack: F64, stride: Stride) -> Vector {
  opaque
  shift = stride.to - stride.from
  stride.to - shift / shift.length() * slack.abs() + stride.facing.across() * rib_offset(rib)
}

// The marks that the first few ribs of a sector make, from the paint that a tire has.
spec fn marks_of(
  ribs: Int,
  sector: Sector,
  slack: F64,
  tire: Tire,
  stride: Stride,
  puddles: [Puddle],
) -> [Mark] {
  require 0 <= ribs <= rib_count

  if ribs == 0 { return [] }
  earlier = marks_of(ribs - 1, sector, slack, tire, stride, puddles)
  (patch, at) = (sector * rib_count + ribs - 1, place_of(ribs - 1, slack, stride))
  dab = print_of(tire.patches[patch], ground_at(puddles, at)) else return earlier
  earlier + [Mark { at, along: stride.facing, patch, dab }]
}

// The whole rule of a stride: this is the wheel that comes of it, and these are its marks. Each
// time that a wheel has gone a patch's length, forward or back, it turns a sector that way, and its
// bottom sector meets the ground that's under it.
pub spec fn Wheel.comes_of(
  self,
  before: Wheel,
  stride: Stride,
  puddles: [Puddle],
  marks: [Mark],
) -> Bool {
  distance = (stride.to - stride.from).length()
  is_backing = (stride.to - stride.from).dot(stride.facing) < 0.0
  (way, step) = if is_backing { (-1.0, sector_count - 1) } else { (1.0, 1) }
  slack = before.slack + way * distance
  if way * slack < patch_length or distance == 0.0 {
    return identical(self, Wheel { ..before, slack }) and marks.is_empty()
  }

  identical(@slack, slack - way * patch_length)
    and @sector == (before.sector + if stride.is_locked { 0 } else { step }) % sector_count
    and identical(marks, marks_of(rib_count, @sector, @slack, before.tire, stride, puddles))
    and every patch, load in before.tire.patches {
      @tire.patches[patch]
        == if patch / rib_count == @sector {
          left_after(load, ground_at(puddles, place_of(patch % rib_count, @slack, stride)))
        } else {
          load
        }
    }
}

// Moves the wheel by no more than a patch's length, and returns what it prints.
pub fn Wheel.travel(edit self, stride: Stride, puddles: [Puddle]) -> List<Mark> {
  claim @comes_of(old self, stride, puddles, result)

  // Nothing is ever printed in a puddle.
  claim every mark in result { ground_at(puddles, mark.at) == :dry }

  // A wheel turns by a sector at most, and only the way that it's going.
  spec step = if (stride.to - stride.from).dot(stride.facing) < 0.0 { sector_count - 1 } else { 1 }
  claim @sector == old @sector
    or (not stride.is_locked and @sector == (old @sector + step) % sector_count)

  // Only the sector on the ground picks up paint or loses it.
  claim every patch in 0..patch_count {
    patch / rib_count == @sector or @tire.patches[patch] == old @tire.patches[patch]
  }

  // Every mark comes from a patch of that sector, out of the paint that it had.
  claim every mark in result {
    mark.patch / rib_count == @sector
      and mark.dab.amount <= amount_of((old @tire.patches)[mark.patch], mark.dab.color)
  }

  claim every color: Color {
    @tire.laid(color) == old @tire.laid(color) + paint_in(result, color)
  }

  shift = stride.to - stride.from
  distance = shift.length()
  (way, turn) = if shift.dot(stride.facing) < 0.0 { (-1.0, -1) } else { (1.0, 1) }
  @slack += way * distance
  if way * @slack < patch_length or distance == 0.0 { return [] }
  @slack -= way * patch_length
  if not stride.is_locked { @sector = (@sector + turn).floor_mod(sector_count) }

  contact = stride.to - shift / distance * @slack.abs()
  var marks = List<Mark>()
  for rib in 0..rib_count {
    // The ribs that are still to come have just the paint that they started with.
    invariant every patch in @sector * rib_count + rib..patch_count {
      @tire.patches[patch] == (old @tire.patches)[patch]
    }

    invariant every patch in 0..@sector * rib_count {
      @tire.patches[patch] == (old @tire.patches)[patch]
    }

    invariant every patch in @sector * rib_count..@sector * rib_count + rib {
      spec ground = ground_at(puddles, place_of(patch % rib_count, @slack, stride))
      @tire.patches[patch] == left_after((old @tire.patches)[patch], ground)
    }

    invariant identical(marks, marks_of(rib, @sector, @slack, old @tire, stride, puddles))

    at = contact + stride.facing.across() * rib_offset(rib)
    prove identical(at, place_of(rib, @slack, stride))
    patch = @sector * rib_count + rib
    if @tire.touch(patch, ground_at(puddles, at)) is some(dab) {
      marks.push(Mark { at, along: stride.facing, patch, dab })
    }
  }

  // The patches of the bottom sector are just those that the loop went through.
  prove every patch in 0..patch_count {
    (patch / rib_count == @sector) == (@sector * rib_count <= patch < (@sector + 1) * rib_count)
  }

  marks
}
