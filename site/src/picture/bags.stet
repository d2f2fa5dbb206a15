// Draws the bags and the deck in the order that lets each hide the right parts of the others.
import browser
import ../bag { Bag }
import ../board
import ../scoring { Side }
import ../vector { Vector }
import ./brush { Brush, sunward }
import ./cloth { Patch }
import ./woodwork

pub data SeenBag { bag: Bag, side: Side }

data Scrap { corners: List<Vector>, color: Text, opacity: F64, distance: F64 }

pub fn draw_with_board(brush: Brush, bags: [SeenBag]) {
  seen = bags.filter(it => it.bag.presence > 0.0 and brush.lens.can_see(it.bag.center()))
  var behind_deck = List<Scrap>(), before_deck = List<Scrap>()
  for scrap in seen.flat_map(it => scraps_of(it, brush.lens.eye)).sorted_by(it => -it.distance) {
    if scrap.corners.all(corner => not can_be_hidden(corner)) {
      before_deck.push(scrap)
    } else {
      behind_deck.push(scrap)
      before_deck.push(Scrap { ..scrap, corners: above_deck(scrap.corners) })
    }
  }

  brush.pen.save()
  woodwork.clip_to_sunlight(brush)
  for it in seen { draw_shadow(brush, it.bag, Vector {}, Vector { z: 1.0 }) }
  brush.pen.restore()

  woodwork.draw_underside(brush)
  draw_scraps(brush, behind_deck)
  woodwork.draw_deck(brush)

  brush.pen.save()
  woodwork.clip_to_deck(brush)
  for it in seen {
    draw_shadow(brush, it.bag, board.to_yard(Vector {}), board.outward)
  }

  brush.pen.restore()
  draw_scraps(brush, before_deck)
}

// The camera is always in front of the board and to its right, so nothing hides those sides.
fn can_be_hidden(point: Vector) -> Bool {
  local = board.from_yard(point)
  local.z < 0.0 and local.y > 0.0 and local.x < board.half_width
}

// The part of a shape that's on the upper side of the deck's plane.
fn above_deck(corners: [Vector]) -> List<Vector> {
  var kept = List<Vector>()
  for i, corner in corners {
    next = corners[(i + 1) % corners.size]
    (height, next_height) = (board.from_yard(corner).z, board.from_yard(next).z)
    if height >= 0.0 { kept.push(corner) }
    if height * next_height < 0.0 {
      kept.push(corner.toward(next, height / (height - next_height)))
    }
  }

  kept
}

fn scraps_of(seen: SeenBag, eye: Vector) -> List<Scrap> {
  opacity = min(1.0, 2.0 * seen.bag.presence)
  cloth.patches(seen.bag).filter_map(patch => {
    middle = patch.corners[0].toward(patch.corners[2], 0.5)
    sight = eye - middle
    if patch.outward.dot(sight.unit()) < -0.15 { return none }
    color = color_of(patch, seen.side, middle)
    Scrap { corners: patch.corners, color, opacity, distance: sight.length() }
  })
}

// The slick face is bright and has a pale stripe, and the grippy face is darker and checked.
fn color_of(patch: Patch, side: Side, middle: Vector) -> Text {
  (saturation, lightness) = match patch.face {
    :slick if patch.row == cloth.patches_across / 2 => (70, 88.0)
    :slick => (82, 58.0)
    :grippy => (66, if (patch.column + patch.row) % 2 == 0 { 49.0 } else { 46.0 })
  }

  sunlight = 0.72 + 0.36 * patch.outward.dot(sunward)
  shade = if can_be_hidden(middle) { max(0.25, 1.0 + 7.0 * board.from_yard(middle).z) } else { 1.0 }
  hue = if side == :red { 4 } else { 216 }
  "hsl({hue} {saturation}% {(lightness * sunlight * shade).round()}%)"
}

// Draws the bag's shadow on the plane through `origin` that faces `up`.
fn draw_shadow(brush: Brush, thrown: Bag, origin: Vector, up: Vector) {
  height = (thrown.center() - origin).dot(up)
  if height < -0.03 { return }

  // A flying bag's shadow stays almost under it, where it tells the eye how far the bag has come.
  outline = cloth.seam(thrown).map(point => {
    above = (point - origin).dot(up)
    slant = (above + 0.008).clamp(0.0, 0.08)
    point - up * (above - slant) - sunward * (slant / sunward.dot(up))
  })

  brush.fill(outline, "rgb(30 24 10 / {0.34 * thrown.presence / (1.0 + 0.3 * height)})")
}

fn draw_scraps(brush: Brush, scraps: [Scrap]) {
  pen = brush.pen
  pen.line_width = 1
  for scrap in scraps {
    pen.global_alpha = scrap.opacity
    brush.fill(scrap.corners, scrap.color)

    // Without an outline, hairlines of the background would show between the patches.
    pen.stroke_style = scrap.color
    pen.close_path()
    pen.stroke()
  }

  pen.global_alpha = 1
}
