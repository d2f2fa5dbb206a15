// Where the yard is seen from. The camera always faces straight down the yard and shifts its
// picture in place of turning, as an architect's does, so that upright things such as the fence
// stay upright.
import ./board
import ./vector { Vector }

// `subject` is in the middle of the picture, which takes in `span` meters from top to bottom there.
pub data Camera { eye: Vector, subject: Vector, span: F64 }

pub const on_board = Camera {
  eye: Vector(0.55, -2.6, 2.05),
  subject: board.to_yard(Vector { y: 0.6 }) + Vector { z: 0.17 },
  span: 1.8,
}

// Pixels from the top left corner of the picture.
pub data Pixel { x: F64, y: F64 }

// A camera that has been fitted to a picture of some size.
pub data Lens { eye: Vector, focal_length: F64, vanishing_point: Pixel }

// A picture that's narrower than this shows more sky and grass, so that the board still fits.
const narrowest_shape = 0.6

pub fn Lens.new(camera: Camera, width: F64, height: F64) -> Lens {
  scale = min(height, width / narrowest_shape) / camera.span
  sight = camera.subject - camera.eye
  Lens {
    eye: camera.eye,
    focal_length: scale * sight.y,
    vanishing_point: Pixel { x: width / 2.0 - sight.x * scale, y: height / 2.0 + sight.z * scale },
  }
}

// How many pixels a meter takes up at this point.
pub fn Lens.scale_at(self, point: Vector) -> F64 { @focal_length / (point.y - @eye.y) }

pub fn Lens.can_see(self, point: Vector) -> Bool { point.y > @eye.y + 0.4 }

pub fn Lens.pixel(self, point: Vector) -> Pixel {
  scale = @scale_at(point)
  Pixel {
    x: @vanishing_point.x + (point.x - @eye.x) * scale,
    y: @vanishing_point.y - (point.z - @eye.z) * scale,
  }
}

// The point of the board's plane that a pixel shows, in the board's coordinates. It's none in the
// sky.
pub fn Lens.point_on_board(self, pixel: Pixel) -> Vector? {
  ray = Vector(pixel.x - @vanishing_point.x, @focal_length, @vanishing_point.y - pixel.y)
  descent = -ray.dot(board.outward)
  if descent <= 0.0 { return none }
  board.from_yard(@eye + ray * (board.from_yard(@eye).z / descent))
}
