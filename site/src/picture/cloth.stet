// Sews a cover of small flat patches around a bag's beads, for drawing.
import ../bag { Bag, Bead, bead_radius, beads_across }
import ../throwing { Face }
import ../vector { Vector }

// The cover has a point over each bead, and a seam around the outside.
const points_across = beads_across + 2
pub const patches_across = points_across - 1

// `outward` points away from the beads.
pub data Patch { corners: List<Vector>, outward: Vector, face: Face, column: Int, row: Int }

pub fn patches(thrown: Bag) -> List<Patch> {
  var sewn = List<Patch>()
  for face in Face.all {
    points = List.filled_by(points_across * points_across, i => {
      cover_point(thrown, face, i % points_across, i / points_across)
    })

    for i in 0..patches_across * patches_across {
      (column, row) = (i % patches_across, i / patches_across)
      first = row * points_across + column
      corners = [0, 1, points_across + 1, points_across].map(offset => points[first + offset])
      slick_way = (corners[2] - corners[0]).cross(corners[3] - corners[1]).unit()
      sewn.push(Patch { corners, outward: slick_way * sign_of(face), face, column, row })
    }
  }

  sewn
}

// The line where the two faces meet, in order around the bag.
pub fn seam(thrown: Bag) -> List<Vector> {
  last = patches_across
  List.filled_by(4 * last, i => {
    step = i % last
    (column, row) = [(step, 0), (last, step), (last - step, last), (0, last - step)][i / last]
    cover_point(thrown, :slick, column, row)
  })
}

fn sign_of(face: Face) -> F64 {
  if face == :slick { 1.0 } else { -1.0 }
}

fn cover_point(thrown: Bag, face: Face, column: Int, row: Int) -> Vector {
  (near_column, near_row) = (column.clamp(1, beads_across), row.clamp(1, beads_across))
  nearest = bead_under(thrown, near_column, near_row)
  if (near_column, near_row) != (column, row) {
    inner = bead_under(thrown, 2 * near_column - column, 2 * near_row - row)
    return nearest.position + (nearest.position - inner.position).unit() * (1.1 * bead_radius)
  }

  // The cover is plumpest in the middle, like a pillow.
  plumpness = swell(column) * swell(row)
  nearest.position + nearest.slick_way * (sign_of(face) * plumpness * bead_radius)
}

fn swell(index: Int) -> F64 {
  from_middle = F64(index) - F64(patches_across) / 2.0
  1.12 - 0.04 * from_middle * from_middle
}

fn bead_under(thrown: Bag, column: Int, row: Int) -> Bead {
  thrown.beads[(row - 1) * beads_across + column - 1]
}
