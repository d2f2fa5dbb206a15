// One frame of the picture.
import browser
import ../camera { Camera, Lens }
import ../flight { Flight }
import ../throwing { Spot, Throw, Wobble }
import ../vector { Vector }
import ./backyard
import ./bags { SeenBag }
import ./brush { Brush, on_deck, ring }
import ./meter { Meter }

// A throw that someone has in mind.
pub data Guide { throw: Throw, wobble: Wobble, color: Text }

// A circle that one of the player's bags may come down in, with no arc to it.
pub data Ring { aim: Spot, wobble: Wobble }

pub data Scene {
  camera: Camera,
  bags: List<SeenBag>,
  guides: List<Guide>,
  ring: Ring?,
  meter: Meter?,
}

pub fn Scene.draw(self, pen: CanvasRenderingContext2D, width: F64, height: F64) {
  brush = Brush { pen, lens: Lens(@camera, width, height), width, height }
  pen.line_join = :round
  pen.line_cap = :round
  backyard.draw(brush)
  bags.draw_with_board(brush, @bags)
  for guide in @guides { draw_guide(brush, guide) }
  if @ring is some(bare) { draw_ring(brush, bare) }
  if @meter is some(bar) { bar.draw(brush) }
}

// A dark edge lets a pale line show against the wood.
const edge_color = "#14281e66"

fn draw_ring(brush: Brush, bare: Ring) {
  circle = ring(bare.aim.local(), throwing.meters(bare.wobble))
  brush.stroke(circle, edge_color, 5.0)
  brush.stroke(circle, "#fff", 2.5)
}

// Shows the end of the arc, the circle that the bag will land in, and its slide on a bare board.
fn draw_guide(brush: Brush, guide: Guide) {
  (path, spot) = (Flight(guide.throw), guide.throw.spot.local())
  fall = end_of_arc(path)
  stop = min(spot.y + path.slide(), 1.4)
  tip = on_deck(spot.x, stop)
  for (color, pixels) in [(edge_color, 5.0), (guide.color[..], 2.5)] {
    brush.stroke(fall, color, pixels)
    brush.stroke(ring(spot, throwing.meters(guide.wobble)), color, pixels)
    if stop - spot.y < 0.05 { continue }
    brush.stroke([on_deck(spot.x, spot.y), tip], color, pixels)
    barbs = [on_deck(spot.x - 0.025, stop - 0.04), tip, on_deck(spot.x + 0.025, stop - 0.04)]
    brush.stroke(barbs, color, pixels)
  }
}

// The last third of a flight, in steps that are too short to show as corners.
fn end_of_arc(path: Flight) -> List<Vector> {
  List.filled_by(331, i => path.position_at(path.seconds * (1.0 - 0.001 * F64(i))))
}
