// The picture is the square with a sidewalk round it. On a canvas that's taller than it's wide,
// the picture is turned clockwise to fit.
import ./square
import ./vector { Vector, xy }

pub const sidewalk = 48.0
pub const picture_width = square.width + 2.0 * sidewalk
pub const picture_height = square.height + 2.0 * sidewalk

// The size of a canvas, in pixels.
pub data Camera { width: F64, height: F64 }

pub fn Camera.is_turned(self) -> Bool { @height > @width }

pub fn Camera.scale(self) -> F64 { max(@width, @height) / picture_width }

// The place on the square that's under a pixel.
pub fn Camera.place_at(self, x: F64, y: F64) -> Vector {
  pixel = if @is_turned() { xy(y, @width - x) } else { xy(x, y) }
  pixel / @scale() - xy(sidewalk, sidewalk)
}

// The way on the square that a way on the screen is.
pub fn Camera.way_of(self, way: Vector) -> Vector {
  if @is_turned() { -way.across() } else { way }
}

expect Camera { width: 528, height: 328 }.place_at(74, 34) == xy(100, 20)
expect Camera { width: 328, height: 528 }.place_at(294, 74) == xy(100, 20)
expect Camera { width: 328, height: 528 }.way_of(xy(0, 1)) == xy(1, 0)
