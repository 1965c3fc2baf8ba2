// A tire's tread is a grid of patches, and each patch keeps its own paint.
import ./paint { Color, Dab, Ground, amount_of, full_load }

// The tread has this many sectors round it, and each sector has a patch on every rib.
pub const sector_count = 48
pub const rib_count = 4
pub const patch_count = sector_count * rib_count

pub type PatchIndex = Int where 0 <= it < patch_count

pub type Tire {
  pub readonly patches: List<Dab?>,
  // These are totals for each color, since the tire was new.
  picked_up: [Int; 4],
  laid_down: [Int; 4],
}
  claim @patches.size == patch_count
  // A tire never lays down more of a color than it picked up, even counting what it still has.
  claim every color: Color { @laid(color) + @carried(color) <= @picked(color) }

pub fn Tire.new() -> Tire {
  claim every patch in result.patches { patch is none }
  claim every color: Color { result.picked(color) == 0 and result.laid(color) == 0 }

  Tire { patches: List.filled(patch_count, none), picked_up: [0; 4], laid_down: [0; 4] }
}

pub fn Tire.picked(self, color: Color) -> Int { @picked_up[Int(color)] }

pub fn Tire.laid(self, color: Color) -> Int { @laid_down[Int(color)] }

pub spec fn Tire.carried(self, color: Color) -> Int {
  @patches.sum(patch => amount_of(patch, color))
}

pub proof fn lays_no_more_than_picked(tire: Tire) {
  claim every color: Color { tire.laid(color) <= tire.picked(color) }
}

// How much of its load a patch gives the road at one touch. A full one lasts for eight.
pub fn share_of(load: Int) -> Int { min(load, load / 7 + 16) }

// A patch that has less left never prints more strongly.
pub proof fn prints_fade(earlier: Int, later: Int) {
  require 0 < later <= earlier <= full_load
  claim 0 < share_of(later) <= share_of(earlier)
}

// Each print is fainter than the one before, until the patch is dry.
pub proof fn next_print_is_fainter(load: Int) {
  require 0 < load <= full_load
  claim share_of(load - share_of(load)) < share_of(load)
}

// What's left on a patch once it has met some ground.
pub spec fn left_after(load: Dab?, ground: Ground) -> Dab? {
  match ground {
    :spill(color) => Dab { color, amount: full_load }
    :water => none
    :dry => {
      dab = load else return none
      if share_of(dab.amount) == dab.amount { return none }
      Dab { ..dab, amount: dab.amount - share_of(dab.amount) }
    }
  }
}

// What a patch prints on some ground.
pub spec fn print_of(load: Dab?, ground: Ground) -> Dab? {
  if load is some(dab) and ground == :dry {
    Dab { ..dab, amount: share_of(dab.amount) }
  } else {
    none
  }
}

// Presses one patch to the ground, and returns what it prints there.
pub fn Tire.touch(edit self, at: PatchIndex, ground: Ground) -> Dab? {
  // Paint never moves to another part of the tire.
  claim every other in 0..patch_count { other == at or @patches[other] == old @patches[other] }

  claim @patches[at] == left_after(old @patches[at], ground)
  claim result == print_of(old @patches[at], ground)

  // A patch prints exactly when it has paint and meets dry road.
  claim (result is not none) == (ground == :dry and old @patches[at] is not none)
  claim every color: Color {
    spec before = amount_of(old @patches[at], color)
    spec after = amount_of(@patches[at], color)
    match ground {
      :dry => amount_of(result, color) == share_of(before) and after == before - share_of(before)
      :water => after == 0
      :spill(spilled) => after == if color == spilled { full_load } else { 0 }
    }
  }

  // The totals count just what was printed, and just what a spill added to this patch.
  claim every color: Color { @laid(color) == old @laid(color) + amount_of(result, color) }
  claim every color: Color {
    spec added = if ground == :spill(color) {
      full_load - amount_of(old @patches[at], color)
    } else {
      0
    }

    @picked(color) == old @picked(color) + added
  }

  match ground {
    :dry => {
      load = try copy @patches[at]
      amount = share_of(load.amount)
      left = load.amount - amount
      @patches[at] = if left > 0 { Dab { ..load, amount: left } } else { none }
      @laid_down[Int(load.color)] += amount
      Dab { ..load, amount }
    }
    :water => {
      @patches[at] = none
      none
    }
    :spill(color) => {
      @picked_up[Int(color)] += full_load - amount_of(@patches[at], color)
      @patches[at] = Dab { color, amount: full_load }
      none
    }
  }
}
