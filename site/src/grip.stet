// The buttons, fingers and keys that begin a swing and end it.
import browser
import ./hands
import ./play
import ./swing { Holder }
import ./throwing { Throw }

pub fn press(event: PointerEvent, aimed: Throw) {
  // Button 0 is a mouse's main one, and also the touch of a finger or a pen.
  claim if event.button != 0 { hands.begin_swing never called }

  if event.button == 0 {
    hands.begin_swing(aimed, :pointer(event.id), event.time_stamp)
  }
}

pub fn press_key(event: KeyEvent, aimed: Throw) {
  // A key that's repeating was pressed earlier, when it may have done something else.
  claim if event.repeat { hands.begin_swing never called }

  if not is_pressing_key(event) { return }
  event.prevent_default()
  if not event.repeat { hands.begin_swing(aimed, :key(event.code), event.time_stamp) }
}

// A screen reader or a voice can click with no press at all.
pub fn click(event: PointerEvent) {
  claim hands.tell_to_hold.calls.size == if event.click_count == 0 { 1 } else { 0 }

  if event.click_count == 0 { hands.tell_to_hold() }
}

fn is_pressing_key(event: KeyEvent) -> Bool { event.key is " " | "Enter" }

// A held key can outlast its swing, and mustn't go on to press whatever has the focus by then.
pub fn ignore_repeat(event: KeyEvent) {
  if event.repeat and is_pressing_key(event) { event.prevent_default() }
}

pub fn lift(event: PointerEvent) { hands.let_go(:pointer(event.id), event.time_stamp) }

// With nothing focused, the page's handler gets a copy of a key's event, whose time is when the
// copy was made. This is the time of the original.
var key_lifted_at: F64? = none

pub fn watch_for_keys() {
  window.on_keyup(
    event => if event.target?.as<HTMLBodyElement>() is not none {
      @key_lifted_at = event.time_stamp
    },
    capture: true,
  )
}

pub fn lift_key(event: KeyEvent) {
  // Only the delay is taken from the browser's own events, since a page test has another clock.
  var delay = 0.0
  if @key_lifted_at.take() is some(lifted) and browser.event_of(event.handle) is some(copied) {
    delay = copied.time_stamp - lifted
  }

  hands.let_go(:key(event.code), event.time_stamp - delay)
}

// While another of its buttons is down, a mouse reports the main one's release as a move.
pub fn slide(event: PointerEvent) {
  mouse = browser.event_of(event.handle)?.as<MouseEvent>() else return
  if mouse.button == 0 and mouse.buttons % 2 == 0 { lift(event) }
}

pub fn cancel(event: PointerEvent) {
  if hands.swinging?.holder == Holder.pointer(event.id) { hands.cut_off(event.time_stamp) }
}

// Once the page has lost the focus, it may never hear of the letting go.
pub fn watch_for_leaving() {
  window.on_blur(_ => hands.cut_off(play.now()))
  window.on_pagehide(_ => hands.leave())
}
