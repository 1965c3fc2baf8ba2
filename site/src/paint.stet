// The town's paints.
pub table Color | css: Literal {
  white         | "#f6f3e8"
  yellow        | "#ffc828"
  blue          | "#4abaff"
  red           | "#ff5f5c"
}

// A patch of a tire holds this much when it comes out of a spill.
pub const full_load = 240

// Some paint of one color.
pub data Dab { color: Color, amount: Int } where 0 < amount <= full_load

// What a part of a tire can meet.
pub type Ground = dry | water | spill(Color)

// How much of one color a dab holds.
pub fn amount_of(dab: Dab?, color: Color) -> Int {
  if dab is some(paint) and paint.color == color { paint.amount } else { 0 }
}
