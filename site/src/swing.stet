// How the player throws, and what the timing of a press earns.
import ./throwing { Throw, Wobble }

pub table Hand | label: Str {
  swing        | "Swing"
  steady       | "Steady hand"
}

pub fn Hand.other(self) -> Hand {
  claim result != self

  if self == :swing { :steady } else { :swing }
}

pub const steady_wobble = 120

// These are all counted from the press.
pub const counts_from = 200ms
pub const mark = 900ms
pub const longest = 1500ms

// The wobbles of the best swing and the worst.
pub const tightest_earned = 80
pub const widest_earned = 300

// Only what began a swing can let it go.
pub type Holder = pointer(id: Int) | key(code: Text)

// A press that's being held. Its times are in milliseconds, on the clock of events and frames.
pub data Swing { aimed: Throw, holder: Holder, began: F64 }

// Browsers blur their clocks by up to a millisecond, so anything finer would only be noise.
pub fn Swing.held_at(self, time: F64) -> Duration { (time - @began).round().to_int_clamped() * 1ms }

// How far from the mark a swing was let go, in whole tens of milliseconds. Early is negative.
pub type Miss = Int where -70 <= it < 60

// How a swing that counted came to its end.
pub type Timing = let_go(Miss) | too_long | interrupted

// It's none for a press that's too short to count.
pub fn let_go(held: Duration) -> Timing? {
  claim (result is none) == (held < 200ms)
  claim (result is some(:too_long)) == (held >= 1500ms)
  claim result is not some(:interrupted)
  claim if result is some(:let_go(miss)) {
    miss.abs() == (held.micros() - 900_000).abs() / 10_000 and (miss < 0) == (held <= 890ms)
  }

  if held < counts_from { return none }
  if held >= longest { return :too_long }
  :let_go((held.micros() - mark.micros()) / 10_000)
}

// A swing that has reached its longest was over before anything could cut it off.
pub fn cut_off(held: Duration) -> Timing? {
  claim (result is none) == (held < 200ms)
  claim (result is some(:interrupted)) == (200ms <= held < 1500ms)

  timing = try let_go(held)
  if timing == :too_long { timing } else { :interrupted }
}

pub fn Timing.wobble(self) -> Wobble {
  claim result == if self is :let_go(miss) { min(300, 80 + 10 * miss.abs()) } else { 300 }

  :let_go(miss) = self else return widest_earned
  min(widest_earned, tightest_earned + 10 * miss.abs())
}

// A steady hand's throws have no timing.
pub fn earned_by(timing: Timing?) -> Wobble {
  claim result == if timing is some(swung) { swung.wobble() } else { 120 }

  timing?.wobble() else steady_wobble
}

// What letting go would earn. Until the swing counts, that's shown as the widest.
pub fn wobble_at(held: Duration) -> Wobble {
  claim if let_go(held) is some(timing) { result == timing.wobble() }

  let_go(held)?.wobble() else widest_earned
}

fn Timing.remark(self) -> Text {
  match self {
    :let_go(0) => "On the mark"
    :let_go(miss) if miss < 0 => "{-10 * miss} ms early"
    :let_go(miss) => "{10 * miss} ms late"
    :too_long => "Held too long"
    :interrupted => "Interrupted"
  }
}

// The line that tells the player how they did.
pub fn Timing.line(self) -> Text {
  // The figure is the wobble itself, with nothing rounded off.
  claim result == "{@remark()} · {@wobble() / 10} cm" and @wobble() % 10 == 0

  "{@remark()} · {@wobble() / 10} cm"
}

pub proof fn better_timing_never_earns_a_wider_ring(better: Duration, worse: Duration) {
  claim if (better.micros() - 900_000).abs() <= (worse.micros() - 900_000).abs() {
    80 <= wobble_at(better) <= wobble_at(worse) <= 300
  }
}

// Whenever a swing is cut off, letting go at any time would have done at least as well.
pub proof fn cutting_off_never_helps(cut: Duration, held: Duration) {
  claim if cut_off(cut) is some(timing) { timing.wobble() >= wobble_at(held) }
}
