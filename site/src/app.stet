// The page, with what it listens to, and the claims that cover all of it.
import browser
import ./aim
import ./contest
import ./controls
import ./grip
import ./hands
import ./keeping
import ./keys
import ./luck { Chance, Luck }
import ./motion
import ./opening
import ./painting
import ./panels
import ./play

with Luck = Chance {}

// No handler can get around the claims on how a throw is made, shown and recorded.
claim never uses Luck.release except [play.release]
claim never uses play.release except [play.throw_bag, play.rivals_turn]
claim never uses motion.fly except [play.land_bag]
claim never uses contest.Match.record_throw except [play.land_bag]

// Nor can one make the player's throw or end a swing, except in these ways.
claim never uses play.throw_bag except [
  hands.end_swing,
  hands.throw_steadily,
  opening.open_kept_match,
]

claim never uses hands.end_swing except [hands.let_go, hands.cut_off, hands.time_swing]
claim never uses hands.drop_swing except [opening.open_kept_match, opening.replace_match]

// Nor can one keep anything but the whole match, or change that except by these steps.
claim never uses Storage.set except [keeping.change]
claim never uses keeping.read except [opening.open_kept_match, opening.new_match]

claim never uses keeping.change except [
  play.throw_bag, play.rivals_turn, play.land_bag, play.score_round, hands.change_hand,
  hands.keep_swing, hands.end_swing, opening.replace_match,
]

// Nor can one aim with the pointer, except in a drag.
claim never uses aim.point except [aim.drag]

view Page() {
  // A swing is let go wherever the pointer or the focus has got to, so the whole page listens.
  <main
    class="yard dark"
    on.mount={
      grip.watch_for_keys()
      grip.watch_for_leaving()
      keeping.watch_for_return()
    }
    on.pointerup={grip.lift(event)}
    on.pointercancel={grip.cancel(event)}
    on.keyup={grip.lift_key(event)}
    on.keydown={grip.ignore_repeat(event)}
    on.contextmenu={if hands.swinging is not none { event.prevent_default() }}
  >
    <div class="lawn">
      <Board/>
      <panels.SwingNews/>
      <panels.FinalScore/>
    </div>
    <aside>
      <h1>"Bags on the Board"</h1>
      <panels.Scoreboard/>
      <controls.Controls/>
      <panels.RivalsHead/>
      <panels.NewMatch/>
      <panels.Help/>
    </aside>
  </main>
}

view Board() {
  <canvas
    tabindex="0"
    role="img"
    aria-label="The board. Drag on it, or use the arrow keys, to aim."
    on.mount={await painting.keep_painted(element)}
    on.pointerdown={aim.press(event)}
    on.pointermove={aim.drag(event)}
    on.pointerup={aim.end_drag(event)}
    on.pointercancel={aim.end_drag(event)}
    on.keydown.left.prevent={aim.nudge(-1, 0)}
    on.keydown.right.prevent={aim.nudge(1, 0)}
    on.keydown.up.prevent={aim.nudge(0, 1)}
    on.keydown.down.prevent={aim.nudge(0, -1)}
    on.keydown.space.prevent={keys.press_space(event)}
    on.keydown={keys.press_letter(event)}
  ></canvas>
}
