// The bar that fills while a swing is held.
import browser
import ../camera { Lens, Pixel }
import ../swing
import ../throwing { Spot }
import ./brush { Brush, on_deck }

pub data Meter { aim: Spot, held: Duration }

// The bar's left end and its length, in pixels.
pub data Track { start: Pixel, length: F64 }

const margin = 22.0

// The bar lies just in front of the widest ring, but never leaves the picture.
pub fn track(aim: Spot, lens: Lens, width: F64, height: F64) -> Track {
  center = aim.local()
  front = lens.pixel(on_deck(center.x, center.y - throwing.meters(swing.widest_earned)))
  length = min(width / 2.0, 260.0)
  x = max(margin, min(front.x - length / 2.0, width - length - margin))
  Track { start: Pixel { x, y: min(front.y + 1.5 * margin, height - margin) }, length }
}

// How far the bar has filled after this long.
pub fn Track.at(self, held: Duration) -> Pixel {
  share = held.clamp(0s, swing.longest).float_seconds() / swing.longest.float_seconds()
  Pixel { ..@start, x: @start.x + @length * share }
}

pub fn Meter.draw(self, brush: Brush) {
  bar = track(@aim, brush.lens, brush.width, brush.height)
  (end, mark) = (bar.at(swing.longest), bar.at(swing.mark))
  pen = brush.pen

  // The bags show through it, since it may lie across the lane while the player aims.
  pen.fill_style = if @held > 0s { "#16241dcc" } else { "#16241d55" }
  pen.fill_rect(bar.start.x - 3.0, end.y - 10.0, bar.length + 6.0, 20)
  pen.fill_rect(mark.x - 4.0, mark.y - 16.0, 8, 32)
  pen.fill_style = "#f2b84b"
  pen.fill_rect(bar.start.x, end.y - 7.0, bar.at(@held).x - bar.start.x, 14)
  pen.fill_style = "#fff"
  pen.fill_rect(mark.x - 2.0, mark.y - 14.0, 4, 28)
}
