import browser
import ./bag { Bag }
import ./camera
import ./picture/bags { SeenBag }
import ./picture/scene { Scene }
import ./throwing { Spot, Throw }
import ./toss

// There's nothing to play yet, so this shows a few bags that have already been thrown.
fn paint(canvas: HTMLCanvasElement) {
  pen = canvas.get_context("2d") else return
  var lying = List<Bag>()
  for (across, along) in [(40, 1095), (-40, 700), (30, 640), (280, 300), (-30, 890)] {
    throw = Throw {
      spot: Spot { across, along },
      arc: 58,
      face: if across == 30 { :slick } else { :grippy },
    }

    lying = toss.play_out(lying, throw)
  }

  seen = List.filled_by(lying.size, i => SeenBag {
    bag: lying[i],
    side: if i % 2 == 0 { :red } else { :blue },
  })

  Scene { camera: camera.on_board, bags: seen }.draw(pen, 1280.0, 720.0)
}

view Page() {
  <canvas
    width="1280"
    height="720"
    role="img"
    aria-label="The board"
    on.mount={paint(element)}
  ></canvas>
}
