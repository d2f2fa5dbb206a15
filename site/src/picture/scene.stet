// One frame of the picture.
import browser
import ../camera { Lens }
import ../flight { Flight }
import ../throwing { Spot, Throw, Wobble }
import ../vector { Vector }
import ./backyard
import ./bags { SeenBag }
import ./brush { Brush, on_deck, ring }
import ./meter { Meter }

// A throw that someone has in mind.
pub data Guide { throw: Throw, wobble: Wobble, color: Text }

// A circle that one of the player's bags may come down in, with no arc to it.
pub data Ring { aim: Spot, wobble: Wobble }

// What's drawn over the yard to show a throw.
pub data Marks { guide: Guide? = none, ring: Ring? = none, meter: Meter? = none }

pub data Scene { bags: List<SeenBag>, marks: Marks }

pub fn Scene.draw(self, pen: CanvasRenderingContext2D, width: F64, height: F64) {
  brush = Brush { pen, lens: Lens(camera.on_board, width, height), width, height }
  pen.line_join = :round
  pen.line_cap = :round
  backyard.draw(brush)
  bags.draw_with_board(brush, @bags)
  if @marks.guide is some(guide) { draw_guide(brush, guide) }
  if @marks.ring is some(bare) {
    stroke_edged(brush, [circle_of(bare.aim, bare.wobble)], "#fff")
  }

  if @marks.meter is some(bar) { bar.draw(brush) }
}

// Shows the end of the arc, the circle that the bag will land in, and its slide on a bare board.
fn draw_guide(brush: Brush, guide: Guide) {
  (path, spot) = (Flight(guide.throw), guide.throw.spot.local())
  var lines: List<List<Vector>> = [end_of_arc(path), circle_of(guide.throw.spot, guide.wobble)]
  stop = min(spot.y + path.slide(), 1.4)
  if stop - spot.y >= 0.05 {
    tip = on_deck(spot.x, stop)
    lines.push([on_deck(spot.x, spot.y), tip])
    lines.push([on_deck(spot.x - 0.025, stop - 0.04), tip, on_deck(spot.x + 0.025, stop - 0.04)])
  }

  stroke_edged(brush, lines, guide.color)
}

fn circle_of(aim: Spot, wobble: Wobble) -> List<Vector> {
  ring(aim.local(), throwing.meters(wobble))
}

// A dark edge lets a pale line show against the wood. The edges all go first, so that none of them
// cuts across another line.
fn stroke_edged(brush: Brush, lines: [List<Vector>], color: Str) {
  for line in lines { brush.stroke(line, "#14281e66", 5.0) }
  for line in lines { brush.stroke(line, color, 2.5) }
}

// The last third of a flight, in steps that are too short to show as corners.
fn end_of_arc(path: Flight) -> List<Vector> {
  List.filled_by(331, i => path.position_at(path.seconds * (1.0 - 0.001 * F64(i))))
}
