// The steps of a round: each side's throw, its landing, and the scoring.
import browser
import ./aim
import ./bag { Bag }
import ./contest { Match }
import ./keeping { was_behind }
import ./kept { Kept, player }
import ./luck { Luck }
import ./motion
import ./rival { Rival }
import ./scoring { Side }
import ./swing { Hand, Holder, Swing, Timing }
import ./thinking
import ./throwing { Throw, Wobble }

pub live game = keeping.current.game
pub live opponent = keeping.current.opponent
pub live hand = keeping.current.hand
pub live phase = keeping.current.phase()
pub live can_throw = @phase == :aiming

// A busy page can hear of a press well after it began, so its time is compared with this.
pub var turn_began = 0.0

// The bags that are kept are the ones that are counted, and between throws those are shown.
tested claim keeping.current.bags.map(thrown => thrown.lie) == @game.round.lies
tested claim keeping.current.in_air is not none or motion.bags is none

// Nothing calls these tasks, so a step only has to change the match, and play goes on from there.
tested claim land_bag.running == (keeping.current.in_air is not none)
tested claim rivals_turn.running == (@phase == :rival_thinking)

pub fn name_of(side: Side) -> Text {
  if side == player { "You" } else { @opponent.title }
}

pub fn now() -> F64 { window.performance.now() }

pub fn begin_turn() { @turn_began = now() }

// With no timing, it's a steady throw.
pub fn throw_bag(aimed: Throw, timing: Timing?) {
  // In the player's turn it throws one bag, as it was aimed, with the wobble that it earned.
  claim Luck.release.calls.size == if old @can_throw and not was_behind() { 1 } else { 0 }
  claim before Luck.release(throw, wobble) { throw == aimed and wobble == swing.earned_by(timing) }

  // That's the throw that's kept, among the bags as they lay. The ring and the line go by the same
  // aim and timing, and its swing is over.
  claim every Luck.release returned flown {
    identical(keeping.current, Kept {
      ..old keeping.current,
      in_air: flown,
      last_aim: aimed,
      last_timing: timing,
      mid_swing: none,
    })
  }

  claim not Luck.release called
    or (last kept.save(saved) returned _ and identical(saved, keeping.current))

  if not @can_throw { return }
  keeping.change(next => {
    release(edit next, aimed, swing.earned_by(timing))
    next.last_aim = aimed
    next.last_timing = timing
    next.mid_swing = none
  })
}

task rivals_turn {
  run while @phase == :rival_thinking

  await reply(@opponent, keeping.current.bags)
}

fn reply(against: Rival, take lying: List<Bag>) {
  // The rival throws once, as it chose, with the wobble that's stated for it.
  claim Luck.release.calls.size <= 1
  claim before Luck.release(throw, wobble) {
    last thinking.think(against) returned chosen and throw == chosen and wobble == against.wobble
  }

  // That throw is kept, and nothing else changes with it.
  claim before kept.save(saved) { last release(thrown) returned _ and identical(saved, thrown) }
  claim not release called or kept.save returned _

  aimed = await thinking.think(against, lying)
  await keeping.wait_for_swing_elsewhere()
  keeping.change(next => release(edit next, aimed, against.wobble))
}

// Both sides throw through this, and differ only in their wobble.
fn release(edit next: Kept, aimed: Throw, wobble: Wobble) {
  // A bag that's in the air gets no second try, and no other goes before it has landed.
  claim Luck.release.calls.size == if (old next).in_air is none { 1 } else { 0 }
  claim if (old next).in_air is none {
    last Luck.release(aimed, wobble) returned flown
      and identical(next, Kept { ..old next, in_air: flown })
  } else {
    identical(next, old next)
  }

  if next.in_air is none { next.in_air = Luck.release(aimed, wobble) }
}

// A throw is shown only once it's kept, so nobody can see how it goes and then take it back.
task land_bag {
  run while keeping.current.in_air is some(throw)

  claim before fly_and_count(flown) { flown == throw }

  await fly_and_count(throw)
}

fn fly_and_count(throw: Throw) {
  // It's flown as it was kept, among the bags as they lay.
  claim before motion.fly(flown, among) {
    flown == throw and identical(among, old keeping.current.bags)
  }

  // The match is told where the bags lay once that landing was over.
  claim before Match.record_throw(_, lies) {
    last motion.fly returned left and lies == left.map(thrown => thrown.lie)
  }

  // It stops being kept as in the air just when it's kept as counted, so it's counted once. It's
  // left uncounted only if another page has changed the match.
  claim Match.record_throw.calls.size == if succeeds and not was_behind() { 1 } else { 0 }
  claim before kept.save(saved) {
    last Match.record_throw(counted, _) returned _
      and saved.game == counted
      and saved.in_air is none
  }

  claim fails
    or was_behind()
    or (last motion.fly returned left
      and last kept.save(saved) returned _
      and identical(saved.bags, left))

  left = await motion.fly(throw, keeping.current.bags)
  await keeping.wait_for_swing_elsewhere()
  keeping.change(next => {
    next.game.record_throw(left.map(thrown => thrown.lie))
    next.bags = left
    next.in_air = none
  })

  motion.clear()
  begin_turn()
}

pub fn score_round() {
  if @phase != :round_over { return }
  keeping.change(next => {
    next.game.score_round()
    next.bags = []
  })

  thinking.forget()
  begin_turn()
}

// If the match still has a bag in the air, or it's the rival's turn, that starts from the top.
pub fn drop_turn() {
  land_bag.restart()
  rivals_turn.restart()
  motion.clear()
  thinking.forget()
}

// @@HANDS

pub var swinging: Swing? = none

// Whether to tell the player that their last press was too short to be a swing.
pub var was_too_short = false

// Steady hand is never told to hold.
tested claim @hand == :swing or not @was_too_short

// Nothing else moves the match on while a swing is held.
tested claim @swinging is none or @can_throw
tested claim keeping.current.mid_swing is none or keeping.current.mid_swing == @swinging?.aimed

// This is for the next press. Whatever is under way goes on as it was.
pub fn change_hand(hand: Hand) {
  // The hand is set and kept. No score, bag, turn or swing changes, even after a reload.
  claim was_behind() or identical(keeping.current, Kept { ..old keeping.current, hand })
  claim was_behind() or hand == old @hand or kept.save returned _
  claim before kept.save(saved) { identical(saved, Kept { ..old keeping.current, hand }) }
  claim identical(@swinging, old @swinging) and identical(motion.bags, old motion.bags)

  // Nothing is thrown or given a second try.
  claim Luck.release never called and drop_turn never called
  claim was_behind() or keeping.has_to_open == old keeping.has_to_open

  // A page that has fallen behind may be marking the wrong one.
  if hand == @hand { return keeping.catch_up() }
  keeping.change(next => next.hand = hand)
  @was_too_short = false
}

pub fn throw_steadily(aimed: Throw) {
  // A swing that's still held can't be traded for a steady throw.
  claim throw_bag.calls.size == if old @hand == :steady and old @swinging is none { 1 } else { 0 }

  if @hand == :steady and @swinging is none { throw_bag(aimed, none) }
}

pub fn begin_swing(aimed: Throw, holder: Holder, time: F64) {
  // Only a press that began in the player's turn swings, and it never takes another's place.
  claim if old @hand == :swing and old @can_throw and time >= old @turn_began {
    identical(@swinging, some(old @swinging else Swing { aimed, holder, began: time }))
  } else {
    identical(@swinging, old @swinging)
  }

  is_in_turn = @can_throw and time >= @turn_began
  if @hand != :swing or not is_in_turn or @swinging is not none { return }
  @swinging = Swing { aimed, holder, began: time }
  @was_too_short = false
}

task time_swing {
  run while @swinging is some(held)

  claim before end_swing(timing) { timing is some(:too_long) and keep_swing(held) returned _ }

  // A page may go without a word, so a swing is kept as soon as it counts.
  await sleep(swing.counts_from - held.held_at(now()))
  keep_swing(held)
  await sleep(swing.longest - held.held_at(now()))
  end_swing(:too_long)
}

// A busy page's timer may not have kept the swing yet. It's the next page that throws its bag.
pub fn leave() {
  if @swinging is some(held) and held.held_at(now()) >= swing.counts_from { keep_swing(held) }
}

fn keep_swing(held: Swing) {
  claim was_behind()
    or (last kept.save(saved) returned _
      and identical(saved, Kept { ..old keeping.current, mid_swing: held.aimed }))

  keeping.change(next => next.mid_swing = held.aimed)
}

pub fn let_go(holder: Holder, time: F64) {
  // What began the swing ends it, with what its time earned, and nothing else does.
  claim end_swing.calls.size == if (old @swinging)?.holder == holder { 1 } else { 0 }
  claim before end_swing(timing) {
    old @swinging is some(swung) and timing == swing.let_go(swung.held_at(time))
  }

  held = @swinging else return
  if holder != held.holder { return }
  timing = swing.let_go(held.held_at(time))
  @was_too_short = timing is none and @hand == :swing
  end_swing(timing)
}

pub fn tell_to_hold() {
  if @can_throw and @swinging is none { @was_too_short = true }
}

pub fn cut_off(time: F64) {
  claim end_swing.calls.size == if old @swinging is none { 0 } else { 1 }
  claim before end_swing(timing) {
    old @swinging is some(swung) and timing == swing.cut_off(swung.held_at(time))
  }

  held = @swinging else return
  end_swing(swing.cut_off(held.held_at(time)))
}

// With no timing, the press was too short to count.
fn end_swing(timing: Timing?) {
  // A swing that counts throws one bag, as it was aimed.
  claim throw_bag.calls.size == if old @swinging is not none and timing is not none { 1 } else { 0 }
  claim before throw_bag(aimed, earned) { (old @swinging)?.aimed == aimed and earned == timing }
  claim @swinging is none

  held = @swinging else return
  if timing is not none {
    throw_bag(held.aimed, timing)
  } else if keeping.current.mid_swing is not none {
    // A busy page may hear of the letting go only after it has kept the swing.
    keeping.change(next => next.mid_swing = none)
  }

  @swinging = none
}

// For when the match is replaced. The swing throws nothing.
pub fn drop_swing() {
  @swinging = none
  @was_too_short = false
}

// @@OPENING

// Whether this match stands in for one that couldn't be read.
pub var is_stand_in = false

// Catching up is just what a reload would do, so the two share this.
task open_when_needed {
  run while keeping.has_to_open

  // Opening may keep something, and so find that yet another page has got in first.
  while keeping.has_to_open { open_kept_match() }
}

fn open_kept_match() {
  // The page has what was read, and drops all that it was doing.
  claim keeping.read called and drop_everything called

  is_readable = keeping.read()
  drop_everything()
  aim.set(keeping.current.last_aim)
  if not is_readable {
    replace_match(@opponent, @hand)
    @is_stand_in = true
  } else if keeping.current.mid_swing is some(aimed) {
    throw_bag(aimed, :interrupted)
  } else {
    begin_turn()
  }
}

// That's said until the first move, which a change of hands isn't.
task end_notice {
  run while not @can_throw or keeping.current.mid_swing is not none

  @is_stand_in = false
}

pub fn new_match(against: Rival, hand: Hand) {
  keeping.overrule_other_pages()
  replace_match(against, hand)
}

pub fn play_again() { replace_match(@opponent, @hand) }

fn replace_match(opponent: Rival, hand: Hand) {
  drop_everything()
  keeping.change(next => next = Kept { ..kept.fresh, opponent, hand, last_aim: next.last_aim })
}

fn drop_everything() {
  claim drop_turn called and @swinging is none

  drop_turn()
  drop_swing()
  @is_stand_in = false
}
