// The scenery: an evening sky, a hedge, a fence, a string of lights and the lawn.
import browser
import math { tau }
import random
import ../vector { Vector }
import ./brush { Brush }

// How far down the yard the fence is, and how far the yard runs to either side.
const fence_y = 2.0
const half_yard = 14.0

pub fn draw(brush: Brush) {
  // The fence and all that's behind it are painted flat, like a stage set, in meters with y up.
  pen = brush.pen
  foot = brush.lens.pixel(Vector { y: fence_y })
  scale = brush.lens.scale_at(Vector { y: fence_y })
  (left, right) = (-foot.x / scale, (brush.width - foot.x) / scale)
  pen.save()
  pen.translate(foot.x, foot.y)
  pen.scale(scale, -scale)
  draw_sky(pen, left, right, foot.y / scale)
  draw_blobs(pen, greenery, left, right)
  draw_fence(pen, left, right)
  draw_lights(pen, left, right)
  draw_blobs(pen, flowers, left, right)
  pen.restore()

  draw_lawn(brush, foot.y)
  draw_grass(brush)
}

fn draw_sky(pen: CanvasRenderingContext2D, left: F64, right: F64, top: F64) {
  sky = pen.create_linear_gradient(0, 0.4, 0, 6)
  sky.add_color_stop(0, "#ffdf9e")
  sky.add_color_stop(0.18, "#fbb583")
  sky.add_color_stop(0.5, "#c99bb5")
  sky.add_color_stop(1, "#6683bd")
  pen.fill_style = sky
  pen.fill_rect(left, -0.1, right - left, top + 0.1)
}

// Leaves, clouds and flowers are all heaps of ovals.
data Blob { x: F64, y: F64, radius: F64, color: Text, stretch: F64 = 1.0 }

const greenery: List<Blob> = grow_greenery()
const flowers: List<Blob> = grow_flowers()

fn spread(edit luck: random.Rng, low: F64, high: F64) -> F64 { low + (high - low) * luck.float() }

fn grow_greenery() -> List<Blob> {
  var luck = random.new(7), blobs = List<Blob>()
  for _ in 0..16 {
    (x, y) = (spread(edit luck, -half_yard, half_yard), spread(edit luck, 2.0, 6.0))
    blobs.push(Blob {
      x,
      y,
      radius: spread(edit luck, 0.08, 0.2),
      color: "#ffe9d655",
      stretch: 7.0,
    })
  }

  for (color, top, radius) in [
    ("#a3a574", 0.3, 0.32), ("#52804f", 0.22, 0.26), ("#2d573b", 0.1, 0.24),
  ] {
    for i in 0..90 {
      x = half_yard * (F64(i) / 45.0 - 1.0) + spread(edit luck, -0.08, 0.08)

      // The shrubs are low behind the board, which leaves a gap for the sunset.
      growth = (0.5 + (x + 0.3).abs() * 0.22).clamp(0.75, 2.6) * spread(edit luck, 0.8, 1.2)
      blobs.push(Blob { x, y: top * growth, radius: radius * growth, color })
    }
  }

  blobs
}

fn grow_flowers() -> List<Blob> {
  var luck = random.new(3), blobs = List<Blob>()
  for i in -7..=7 {
    middle = 1.1 * F64(i) + spread(edit luck, -0.3, 0.3)
    for leaf in 0..6 {
      (x, y) = (middle + spread(edit luck, -0.14, 0.14), spread(edit luck, 0.0, 0.07))
      blobs.push(Blob { x, y, radius: 0.07, color: ["#35683a", "#467f40"][leaf % 2] })
    }

    for _ in 0..9 {
      (x, y) = (middle + spread(edit luck, -0.15, 0.15), spread(edit luck, 0.03, 0.13))
      blobs.push(Blob {
        x,
        y,
        radius: 0.013,
        color: ["#ffd45e", "#ff9db0", "#d9c2ff"][i.floor_mod(3)],
      })
    }
  }

  blobs
}

fn draw_blobs(pen: CanvasRenderingContext2D, blobs: [Blob], left: F64, right: F64) {
  for blob in blobs {
    reach = blob.radius * blob.stretch
    if blob.x + reach < left or blob.x - reach > right { continue }
    pen.fill_style = blob.color
    pen.begin_path()
    pen.ellipse(blob.x, blob.y, reach, blob.radius, 0, 0, tau)
    pen.fill()
  }
}

// The multiples of `gap` that cover the stretch from `left` to `right`.
fn spaced(left: F64, right: F64, gap: F64) -> List<F64> {
  first = (left / gap).floor()
  List.filled_by(((right - left) / gap).to_int_clamped(0, 1000) + 2, i => (first + F64(i)) * gap)
}

fn draw_fence(pen: CanvasRenderingContext2D, left: F64, right: F64) {
  pen.fill_style = "#2d573b"
  pen.fill_rect(left, 0, right - left, 0.2)
  pen.fill_style = "#b9a68d"
  for height in [0.07, 0.23] { pen.fill_rect(left, height, right - left, 0.03) }

  pen.fill_style = "#efdfc6"
  pen.begin_path()
  for x in spaced(left, right, 0.1) {
    pen.move_to(x, 0)
    for (across, up) in [(0.0, 0.32), (0.03, 0.36), (0.06, 0.32), (0.06, 0.0)] {
      pen.line_to(x + across, up)
    }
  }

  pen.fill()
}

// The lights hang in swags along the fence, with three bulbs to each.
fn draw_lights(pen: CanvasRenderingContext2D, left: F64, right: F64) {
  var bulbs = List<Blob>()
  pen.stroke_style = "#3d3a2e"
  pen.line_width = 0.005
  pen.begin_path()
  for x in spaced(left, right, 0.6) {
    pen.move_to(x, 0.33)
    pen.quadratic_curve_to(x + 0.3, 0.17, x + 0.6, 0.33)
    for (across, y) in [(0.1, 0.273), (0.3, 0.237), (0.5, 0.273)] {
      bulbs.push(Blob { x: x + across, y, radius: 0.034, color: "#ffb93855" })
      bulbs.push(Blob { x: x + across, y, radius: 0.013, color: "#ffcf4d" })
    }
  }

  pen.stroke()
  draw_blobs(pen, bulbs, left, right)
}

fn draw_lawn(brush: Brush, top: F64) {
  lawn = brush.pen.create_linear_gradient(0, top, 0, brush.height)
  lawn.add_color_stop(0, "#4f8440")
  lawn.add_color_stop(0.12, "#83b052")
  lawn.add_color_stop(1, "#3f7d3e")
  brush.pen.fill_style = lawn
  brush.pen.fill_rect(0, top, brush.width, brush.height - top)

  // The mower has left stripes.
  near = brush.lens.eye.y + 0.5
  for x in spaced(-half_yard, half_yard, 1.0) {
    corners = [(x + 0.25, near), (x + 0.25, fence_y), (x + 0.75, fence_y), (x + 0.75, near)]
    brush.fill(corners.map(((across, y)) => Vector { x: across, y }), "#0c300c14")
  }
}

fn draw_grass(brush: Brush) {
  var luck = random.new(11)
  for color in ["#d5ea8c55", "#1f542c44"] {
    brush.pen.begin_path()
    for _ in 0..260 {
      root = Vector { x: spread(edit luck, -3.0, 2.6), y: spread(edit luck, -0.9, fence_y) }
      brush.trace([root + Vector(-0.012, 0.0, 0.02), root, root + Vector(0.002, 0.0, 0.03)])
      brush.trace([root, root + Vector(0.014, 0.0, 0.018)])
    }

    brush.pen.stroke_style = color
    brush.pen.line_width = 0.003 * brush.lens.scale_at(Vector {})
    brush.pen.stroke()
  }
}
