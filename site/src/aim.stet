// The player's next throw, and the drag on the yard that aims it.
import ./camera { Lens, Pixel }
import ./kept
import ./throwing { Spot, Throw }

// How far an arrow key moves the aim, in millimeters.
const arrow_step = 20

pub var aimed = kept.fresh.last_aim

// The id of the pointer that began the drag that's under way.
var dragger: Int? = none

pub fn set(throw: Throw) { @aimed = throw }

fn aim_at(spot: Spot) { @aimed.spot = spot.nearest_aim() }

// Moves the aim by so many steps.
pub fn nudge(across: Int, along: Int) {
  aim_at(@aimed.shifted(across * arrow_step, along * arrow_step).spot)
}

pub fn press(event: PointerEvent) {
  // Button 0 is a mouse's main one, and also the touch of a finger or a pen.
  spec is_free = old @dragger is none or old @dragger == event.id
  claim if is_free and event.button == 0 {
    @dragger == event.id and point(event) called
  } else {
    @dragger == (if is_free { none } else { old @dragger }) and @aimed.spot == old @aimed.spot
  }

  if @dragger is some(other) and other != event.id { return }
  @dragger = if event.button == 0 { event.id } else { none }
  drag(event)
}

pub fn drag(event: PointerEvent) {
  claim if old @dragger != event.id { @aimed.spot == old @aimed.spot }

  if @dragger == event.id { point(event) }
}

pub fn end_drag(event: PointerEvent) {
  claim @dragger == if old @dragger == event.id { none } else { old @dragger }

  if @dragger == event.id { @dragger = none }
}

fn point(event: PointerEvent) {
  lens = Lens(camera.on_board, event.width, event.height)
  place = lens.point_on_board(Pixel { x: event.x, y: event.y }) else return
  aim_at(Spot.at(place))
}

pub view ArcAndFace() {
  <label>
    "Arc: {@aimed.arc}°"
    <input type="range" aria-label="Arc" min="20" max="60" value={edit @aimed.arc}/>
  </label>
  <div class="segmented">
    <button aria-pressed={@aimed.face == :slick} on.click={@aimed.face = :slick}>
      "Slick side down"
    </button>
    <button aria-pressed={@aimed.face == :grippy} on.click={@aimed.face = :grippy}>
      "Grippy side down"
    </button>
  </div>
}
