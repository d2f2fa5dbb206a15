// The player's two ways of throwing: which is chosen, and the swing that's being held.
import ./keeping { was_behind }
import ./kept { Kept }
import ./luck { Luck }
import ./motion
import ./play
import ./swing { Hand, Holder, Swing, Timing }
import ./throwing { Throw }

// A swing is only in the kept match, as `mid_swing`, once it counts.
pub var swinging: Swing? = none

// Whether to tell the player that their last press was too short to be a swing.
pub var was_too_short = false

// Steady hand is never told to hold.
tested claim play.hand == :swing or not @was_too_short

// Nothing else moves the match on while a swing is held.
tested claim @swinging is none or play.can_throw
tested claim keeping.current.mid_swing is none or keeping.current.mid_swing == @swinging?.aimed

// This is for the next press. Whatever is under way goes on as it was.
pub fn change_hand(hand: Hand) {
  // The hand is set and kept. No score, bag, turn or swing changes, even after a reload.
  claim was_behind() or identical(keeping.current, Kept { ..old keeping.current, hand })
  claim was_behind() or hand == old play.hand or kept.save returned _
  claim before kept.save(saved) { identical(saved, Kept { ..old keeping.current, hand }) }
  claim identical(@swinging, old @swinging) and identical(motion.bags, old motion.bags)

  // Nothing is thrown or given a second try.
  claim Luck.release never called and play.drop_turn never called
  claim was_behind() or keeping.has_to_open == old keeping.has_to_open

  // A page that has fallen behind may be marking the wrong one.
  if hand == play.hand { return keeping.catch_up() }
  keeping.change(next => next.hand = hand)
  @was_too_short = false
}

pub fn throw_steadily(aimed: Throw) {
  // A swing that's still held can't be traded for a steady throw.
  claim play.throw_bag.calls.size
    == if old play.hand == :steady and old @swinging is none { 1 } else { 0 }

  if play.hand == :steady and @swinging is none { play.throw_bag(aimed, none) }
}

pub fn begin_swing(aimed: Throw, holder: Holder, time: F64) {
  // Only a press that began in the player's turn swings, and it never takes another's place.
  claim if old play.hand == :swing and old play.can_throw and time >= old play.turn_began {
    identical(@swinging, some(old @swinging else Swing { aimed, holder, began: time }))
  } else {
    identical(@swinging, old @swinging)
  }

  is_in_turn = play.can_throw and time >= play.turn_began
  if play.hand != :swing or not is_in_turn or @swinging is not none { return }
  @swinging = Swing { aimed, holder, began: time }
  @was_too_short = false
}

task time_swing {
  run while @swinging is some(held)

  claim before end_swing(timing) { timing is some(:too_long) and keep_swing(held) returned _ }

  // A page may go without a word, so a swing is kept as soon as it counts.
  await sleep(swing.counts_from - held.held_at(play.now()))
  keep_swing(held)
  await sleep(swing.longest - held.held_at(play.now()))
  end_swing(:too_long)
}

// A busy page's timer may not have kept the swing yet. It's the next page that throws its bag.
pub fn leave() {
  if @swinging is some(held) and held.held_at(play.now()) >= swing.counts_from { keep_swing(held) }
}

fn keep_swing(held: Swing) {
  claim was_behind()
    or (last kept.save(saved) returned _
      and identical(saved, Kept { ..old keeping.current, mid_swing: held.aimed }))

  keeping.change(next => next.mid_swing = held.aimed)
}

pub fn let_go(holder: Holder, time: F64) {
  // What began the swing ends it, with what its time earned, and nothing else does.
  claim end_swing.calls.size == if (old @swinging)?.holder == holder { 1 } else { 0 }
  claim before end_swing(timing) {
    old @swinging is some(swung) and timing == swing.let_go(swung.held_at(time))
  }

  held = @swinging else return
  if holder != held.holder { return }
  timing = swing.let_go(held.held_at(time))
  @was_too_short = timing is none and play.hand == :swing
  end_swing(timing)
}

pub fn tell_to_hold() {
  if play.can_throw and @swinging is none { @was_too_short = true }
}

pub fn cut_off(time: F64) {
  claim end_swing.calls.size == if old @swinging is none { 0 } else { 1 }
  claim before end_swing(timing) {
    old @swinging is some(swung) and timing == swing.cut_off(swung.held_at(time))
  }

  held = @swinging else return
  end_swing(swing.cut_off(held.held_at(time)))
}

// With no timing, the press was too short to count.
fn end_swing(timing: Timing?) {
  // A swing that counts throws one bag, as it was aimed.
  claim play.throw_bag.calls.size
    == if old @swinging is not none and timing is not none { 1 } else { 0 }
  claim before play.throw_bag(aimed, earned) {
    (old @swinging)?.aimed == aimed and earned == timing
  }

  claim @swinging is none

  held = @swinging else return
  if timing is not none {
    play.throw_bag(held.aimed, timing)
  } else if keeping.current.mid_swing is not none {
    // A busy page may hear of the letting go only after it has kept the swing.
    keeping.change(next => next.mid_swing = none)
  }

  @swinging = none
}

// For when the match is replaced. The swing throws nothing.
pub fn drop_swing() {
  @swinging = none
  @was_too_short = false
}
