// The yard's canvas, and the controls that aim a throw.
import browser
import ./camera { Lens, Pixel }
import ./grip
import ./luck { Chance, Luck }
import ./panels
import ./picture/bags { SeenBag }
import ./picture/meter { Meter }
import ./picture/scene { Guide, Marks, Ring, Scene }
import ./play
import ./swing { Hand }
import ./throwing { Arc, Spot, Throw }
import ./contest

with Luck = Chance {}

const players_color = "#fff"
const rivals_color = "#9cc8ff"

// No handler can get around the claims on how a throw is made and recorded.
claim never uses Luck.release except [play.pitch]
claim never uses contest.Match.record_throw except [play.fly]
claim never uses play.pitch except [play.carry_on]
claim never uses play.fly except [play.carry_on]

// Nor can one make the player's throw or end a swing, except in these ways.
claim never uses play.throw_bag except [play.end_swing, play.throw_steadily, play.pick_up]
claim never uses play.end_swing except [play.let_go, play.cut_off, play.time_swing]

// Nor can one keep anything but the whole match as it stands.
claim never uses Storage.set except [play.keep]

// Nor can one aim with the pointer, except in a drag.
claim never uses point except [drag]

var spot = play.last_aim.spot
var arc: Arc = play.last_aim.arc
var face = play.last_aim.face

// The id of the pointer that began the drag that's under way.
var dragger: Int? = none

// A match that's taken up brings the aim that was last thrown in it, as it does after a reload.
task follow_match {
  restart on play.times_caught_up

  @spot = play.last_aim.spot
  @arc = play.last_aim.arc
  @face = play.last_aim.face
}

// When the latest frame of a swing began.
var frame_time = 0.0

// A browser that restarts its graphics wipes the canvas, and its pen forgets its scale.
var is_canvas_wiped = false

live aimed = Throw { spot: @spot, arc: @arc, face: @face }

live shown = Scene { bags: seen_bags(), marks: marks() }

fn seen_bags() -> List<SeenBag> {
  var seen = List<SeenBag>()
  for i, thrown in play.bags {
    seen.push(SeenBag { bag: thrown, side: play.game.round.owner(i) })
  }

  seen
}

fn marks() -> Marks {
  // During a swing, the ring is what letting go would earn.
  claim if play.swinging is some(held) and swing.let_go(held.held_at(@frame_time)) is some(timing) {
    result.guide is some(guide) and guide.throw == held.aimed and guide.wobble == timing.wobble()
  }

  // While a swung bag moves, the ring is the one that it was thrown with, whatever the hand is now.
  claim if play.last_timing is not none and play.phase == :players_bag_moving {
    result.ring == Ring { aim: play.last_aim.spot, wobble: play.last_wobble }
  }

  of_phase = match play.phase {
    :aiming if play.swinging is none => marks_of_aim()
    :players_bag_moving => Marks { ring: earned_ring() }
    :rival_thinking => Marks { guide: rivals_guide() }
    :rivals_bag_moving if not play.is_throw_shown => Marks { guide: rivals_guide() }
    else => Marks {}
  }

  held = play.swinging else return of_phase
  time = held.held_at(@frame_time)
  guide = Guide { throw: held.aimed, wobble: swing.wobble_at(time), color: players_color }
  Marks { ..of_phase, guide, meter: Meter { aim: held.aimed.spot, held: time } }
}

fn marks_of_aim() -> Marks {
  if play.hand == :steady {
    return Marks {
      guide: Guide { throw: @aimed, wobble: swing.steady_wobble, color: players_color },
    }
  }

  Marks {
    guide: Guide { throw: @aimed, wobble: swing.tightest_earned, color: players_color },
    ring: Ring { aim: @aimed.spot, wobble: swing.widest_earned },
    meter: Meter { aim: @aimed.spot, held: 0s },
  }
}

// A steady hand's bag has none.
fn earned_ring() -> Ring? {
  if play.last_timing is none { return none }
  Ring { aim: play.last_aim.spot, wobble: play.last_wobble }
}

// The plan that the rival has chosen, or else the latest that it has rated.
fn rivals_guide() -> Guide? {
  thought = try play.thoughts.get(play.chosen else (play.thoughts.size - 1))
  Guide { throw: thought.plan.throw, wobble: play.opponent.wobble, color: rivals_color }
}

fn aim_at(across: Int, along: Int) { @spot = Spot { across, along }.nearest_aim() }

fn press(event: PointerEvent) {
  // Button 0 is a mouse's main one, and also the touch of a finger or a pen.
  spec is_free = old @dragger is none or old @dragger == event.id
  claim if is_free and event.button == 0 {
    @dragger == event.id and point(event) called
  } else {
    @dragger == (if is_free { none } else { old @dragger }) and @spot == old @spot
  }

  if @dragger is some(other) and other != event.id { return }
  @dragger = if event.button == 0 { event.id } else { none }
  drag(event)
}

fn drag(event: PointerEvent) {
  claim if old @dragger != event.id { @spot == old @spot }

  if @dragger == event.id { point(event) }
}

fn end_drag(event: PointerEvent) {
  claim @dragger == if old @dragger == event.id { none } else { old @dragger }

  if @dragger == event.id { @dragger = none }
}

fn point(event: PointerEvent) {
  lens = Lens(camera.on_board, event.width, event.height)
  place = lens.point_on_board(Pixel { x: event.x, y: event.y }) else return
  pointed = Spot.at(place)
  aim_at(pointed.across, pointed.along)
}

fn press_space(event: KeyEvent) {
  if event.repeat { return }
  if play.game.round.is_complete() {
    play.score_round()
  } else if play.hand == :swing {
    grip.press_key(event, @aimed)
  } else {
    play.throw_steadily(@aimed)
  }
}

fn press_letter(event: KeyEvent) {
  // A key that's held changes hands once.
  claim if event.repeat { play.change_hand never called }

  if event.repeat or event.ctrl or event.alt or event.meta { return }
  if event.key is "h" | "H" { play.change_hand(play.hand.other()) }
}

// Paints a frame only when the scene or the canvas's size has changed, or the canvas was wiped.
fn keep_painted(canvas: HTMLCanvasElement) {
  pen = canvas.get_context("2d") else return
  var painted: Scene? = none
  var painted_size = (0.0, 0.0)
  canvas.on_contextrestored(_ => @is_canvas_wiped = true)
  loop {
    if @is_canvas_wiped {
      painted_size = (0.0, 0.0)
      @is_canvas_wiped = false
    }

    (width, height) = (F64(canvas.client_width), F64(canvas.client_height))
    if width > 0.0 and height > 0.0 and (painted != @shown or painted_size != (width, height)) {
      if painted_size != (width, height) {
        density = window.device_pixel_ratio
        canvas.width = (width * density).to_int_clamped(1, 16000)
        canvas.height = (height * density).to_int_clamped(1, 16000)
        pen.scale(density, density)
      }

      @shown.draw(pen, width, height)
      painted = @shown
      painted_size = (width, height)
    }

    time = await Window.next_frame()
    if play.swinging is not none { @frame_time = time }
  }
}

view Page() {
  // A swing is let go wherever the pointer or the focus has got to, so the whole page listens.
  <main
    class="yard dark"
    on.mount={
      grip.watch_for_keys()
      grip.watch_for_leaving()
      play.watch_for_return()
    }
    on.pointerup={grip.lift(event)}
    on.pointercancel={grip.cancel(event)}
    on.keyup={grip.lift_key(event)}
    on.keydown={grip.ignore_repeat(event)}
    on.contextmenu={if play.swinging is not none { event.prevent_default() }}
  >
    <div class="lawn">
      <Board/>
      <panels.SwingNews/>
      <panels.FinalScore/>
    </div>
    <aside>
      <h1>"Bags on the Board"</h1>
      <panels.Scoreboard/>
      <Controls/>
      <panels.RivalsHead/>
      <panels.NewMatch/>
      <panels.Help/>
    </aside>
  </main>
}

view Board() {
  <canvas
    tabindex="0"
    role="img"
    aria-label="The board. Drag on it, or use the arrow keys, to aim."
    on.mount={await keep_painted(element)}
    on.pointerdown={press(event)}
    on.pointermove={drag(event)}
    on.pointerup={end_drag(event)}
    on.pointercancel={end_drag(event)}
    on.keydown.left.prevent={aim_at(@spot.across - 20, @spot.along)}
    on.keydown.right.prevent={aim_at(@spot.across + 20, @spot.along)}
    on.keydown.up.prevent={aim_at(@spot.across, @spot.along + 20)}
    on.keydown.down.prevent={aim_at(@spot.across, @spot.along - 20)}
    on.keydown.space.prevent={press_space(event)}
    on.keydown={press_letter(event)}
  ></canvas>
}

view Controls() {
  <section class="stack">
    <label>
      "Arc: {@arc}°" <input type="range" aria-label="Arc" min="20" max="60" value={edit @arc}/>
    </label>
    <div class="segmented">
      <button aria-pressed={@face == :slick} on.click={@face = :slick}>"Slick side down"</button>
      <button aria-pressed={@face == :grippy} on.click={@face = :grippy}>"Grippy side down"</button>
    </div>
    <NextMove/>
    <HandSwitch/>
    if play.hand == :swing and play.game.thrower() is not none {
      <small class="muted">"Hold Throw to swing, and let go on the meter's mark."</small>
    }
  </section>
}

// A browser makes no click of a second finger, so during a swing the touch itself chooses.
view HandSwitch() {
  <div class="segmented hands" role="group" aria-label="Your hand">
    for hand in Hand.all {
      <button
        aria-pressed={play.hand == hand}
        on.click={play.change_hand(hand)}
        on.pointerdown={if event.touch and play.swinging is not none { play.change_hand(hand) }}
      >
        {hand.label}
      </button>
    }
  </div>
}

// When one of these buttons gives way to the next, its focus falls to the box, which hands it on.
view NextMove() {
  <div tabindex="-1" on.focus={Window.focus("next-move")}>
    if play.game.winner() is not none {
      <button id="next-move" class="primary" on.click={play.play_again()}>"Play again"</button>
    } else if play.game.round.is_complete() {
      <button id="next-move" class="primary" on.click={play.score_round()}>
        "Score the round"
      </button>
    } else if play.hand == :swing or play.swinging is not none {
      // A swing keeps its button through a change of hands, so that letting go isn't a click.
      <SwingButton/>
    } else {
      // A button that's really disabled would drop the focus.
      <button
        id="next-move"
        class="primary"
        aria-disabled={not play.can_throw}
        on.click={play.throw_steadily(@aimed)}
      >
        "Throw"
      </button>
    }
  </div>
}

// A touch is kept from the browser, which would turn it into a menu, or into a click on whichever
// button is here when the finger lifts.
view SwingButton() {
  <button
    id="next-move"
    class="primary held"
    aria-disabled={not play.can_throw}
    on.pointerdown={grip.press(event, @aimed)}
    on.pointermove={grip.slide(event)}
    on.keydown={grip.press_key(event, @aimed)}
    on.click={grip.click(event)}
    on.touchstart={event.prevent_default()}
    on.contextmenu={event.prevent_default()}
  >
    "Throw"
  </button>
}
