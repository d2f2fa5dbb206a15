// What Space and H do while the board has the focus.
import ./aim
import ./grip
import ./hands
import ./play

pub fn press_space(event: KeyEvent) {
  if event.repeat { return }
  if play.game.round.is_complete() {
    play.score_round()
  } else if play.hand == :swing {
    grip.press_key(event, aim.aimed)
  } else {
    hands.throw_steadily(aim.aimed)
  }
}

pub fn press_letter(event: KeyEvent) {
  // A key that's held changes hands once.
  claim if event.repeat { hands.change_hand never called }

  if event.repeat or event.ctrl or event.alt or event.meta { return }
  if event.key is "h" | "H" { hands.change_hand(play.hand.other()) }
}
