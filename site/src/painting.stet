// The loop that keeps the canvas painted.
import browser
import ./picture/scene { Scene }
import ./yard

// The size that the canvas and its pen are set up for. They lose that when a browser restarts its
// graphics.
var fitted_size: (F64, F64)? = none

// Paints a frame only when the scene has changed, or the canvas has had to be fitted afresh.
pub fn keep_painted(canvas: HTMLCanvasElement) {
  pen = canvas.get_context("2d") else return
  canvas.on_contextrestored(_ => @fitted_size = none)
  var painted: Scene? = none
  loop {
    (width, height) = (F64(canvas.client_width), F64(canvas.client_height))
    is_fitted = @fitted_size == (width, height)
    if width > 0.0 and height > 0.0 and (not is_fitted or painted != yard.shown) {
      if not is_fitted { fit(canvas, pen, width, height) }
      yard.shown.draw(pen, width, height)
      painted = yard.shown
    }

    yard.begin_frame(await Window.next_frame())
  }
}

// This wipes the canvas.
fn fit(canvas: HTMLCanvasElement, pen: CanvasRenderingContext2D, width: F64, height: F64) {
  density = window.device_pixel_ratio
  canvas.width = (width * density).to_int_clamped(1, 16000)
  canvas.height = (height * density).to_int_clamped(1, 16000)
  pen.scale(density, density)
  @fitted_size = (width, height)
}
