// One frame of the picture.
import browser
import ../camera { Camera, Lens }
import ./backyard
import ./bags { SeenBag }
import ./brush { Brush }

pub data Scene { camera: Camera, bags: List<SeenBag> }

pub fn Scene.draw(self, pen: CanvasRenderingContext2D, width: F64, height: F64) {
  brush = Brush { pen, lens: Lens(@camera, width, height), width, height }
  pen.line_join = :round
  pen.line_cap = :round
  backyard.draw(brush)
  bags.draw_with_board(brush, @bags)
}
