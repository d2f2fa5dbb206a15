// The controls that make a throw, score a round and change hands.
import ./aim
import ./grip
import ./hands
import ./opening
import ./play
import ./swing { Hand }

pub view Controls() {
  <section class="stack">
    <aim.ArcAndFace/>
    <NextMove/>
    <HandSwitch/>
    if play.hand == :swing and play.game.thrower() is not none {
      <small class="muted">"Hold Throw to swing, and let go on the meter's mark."</small>
    }
  </section>
}

// A browser makes no click of a second finger, so during a swing the touch itself chooses.
view HandSwitch() {
  <div class="segmented hands" role="group" aria-label="Your hand">
    for hand in Hand.all {
      <button
        aria-pressed={play.hand == hand}
        on.click={hands.change_hand(hand)}
        on.pointerdown={if event.touch and hands.swinging is not none { hands.change_hand(hand) }}
      >
        {hand.label}
      </button>
    }
  </div>
}

// When one of these buttons gives way to the next, its focus falls to the box, which hands it on.
view NextMove() {
  <div tabindex="-1" on.focus={Window.focus("next-move")}>
    if play.game.winner() is not none {
      <button id="next-move" class="primary" on.click={opening.play_again()}>"Play again"</button>
    } else if play.game.round.is_complete() {
      <button id="next-move" class="primary" on.click={play.score_round()}>
        "Score the round"
      </button>
    } else if play.hand == :swing or hands.swinging is not none {
      // A swing keeps its button through a change of hands, so that letting go isn't a click.
      <SwingButton/>
    } else {
      // A button that's really disabled would drop the focus.
      <button
        id="next-move"
        class="primary"
        aria-disabled={not play.can_throw}
        on.click={hands.throw_steadily(aim.aimed)}
      >
        "Throw"
      </button>
    }
  </div>
}

// A touch is kept from the browser, which would turn it into a menu, or into a click on whichever
// button is here when the finger lifts.
view SwingButton() {
  <button
    id="next-move"
    class="primary held"
    aria-disabled={not play.can_throw}
    on.pointerdown={grip.press(event, aim.aimed)}
    on.pointermove={grip.slide(event)}
    on.keydown={grip.press_key(event, aim.aimed)}
    on.click={grip.click(event)}
    on.touchstart={event.prevent_default()}
    on.contextmenu={event.prevent_default()}
  >
    "Throw"
  </button>
}
