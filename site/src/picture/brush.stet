// Draws shapes whose corners are points in the yard.
import browser
import math { tau }
import ../board
import ../camera { Lens }
import ../vector { Vector }

// The way to the sun, which is low on the thrower's left.
pub const sunward = Vector(-0.55, 0.2, 0.8).unit()

pub data Brush { pen: CanvasRenderingContext2D, lens: Lens, width: F64, height: F64 }

// Adds a run of lines to the pen's path.
pub fn Brush.trace(self, points: [Vector]) {
  for i, point in points {
    pixel = @lens.pixel(point)
    if i == 0 { @pen.move_to(pixel.x, pixel.y) } else { @pen.line_to(pixel.x, pixel.y) }
  }
}

pub fn Brush.fill(self, corners: [Vector], color: Str) {
  @pen.begin_path()
  @trace(corners)
  @pen.fill_style = color
  @pen.fill()
}

pub fn Brush.stroke(self, points: [Vector], color: Str, pixels: F64) {
  @pen.begin_path()
  @trace(points)
  @pen.stroke_style = color
  @pen.line_width = pixels
  @pen.stroke()
}

// A circle on the board's plane, around a point in its coordinates. It ends where it starts.
pub fn ring(center: Vector, radius: F64) -> List<Vector> {
  List.filled_by(97, i => {
    angle = tau * F64(i) / 96.0
    board.to_yard(center + Vector(angle.cos(), angle.sin(), 0.0) * radius)
  })
}

// A point in the yard, from its coordinates on the board.
pub fn on_deck(x: F64, y: F64, z: F64 = 0.0) -> Vector { board.to_yard(Vector(x, y, z)) }
