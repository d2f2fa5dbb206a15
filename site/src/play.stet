// The steps of a round: each side's throw, its landing, and the scoring.
import browser
import ./bag { Bag }
import ./contest { Match }
import ./keeping { was_behind }
import ./kept { Kept, player }
import ./luck { Luck }
import ./motion
import ./rival { Rival }
import ./scoring { Side }
import ./swing { Timing }
import ./thinking
import ./throwing { Throw, Wobble }

pub live game = keeping.current.game
pub live opponent = keeping.current.opponent
pub live hand = keeping.current.hand
pub live phase = keeping.current.phase()
pub live can_throw = @phase == :aiming

// A busy page can hear of a press well after it began, so its time is compared with this.
pub var turn_began = 0.0

// The bags that are kept are the ones that are counted, and between throws those are shown.
tested claim keeping.current.bags.map(thrown => thrown.lie) == @game.round.lies
tested claim keeping.current.in_air is not none or motion.bags is none

// Nothing calls these tasks, so a step only has to change the match, and play goes on from there.
tested claim land_bag.running == (keeping.current.in_air is not none)
tested claim rivals_turn.running == (@phase == :rival_thinking)

pub fn name_of(side: Side) -> Text {
  if side == player { "You" } else { @opponent.title }
}

pub fn now() -> F64 { window.performance.now() }

pub fn begin_turn() { @turn_began = now() }

// With no timing, it's a steady throw.
pub fn throw_bag(aimed: Throw, timing: Timing?) {
  // In the player's turn it throws one bag, as it was aimed, with the wobble that it earned.
  claim Luck.release.calls.size == if old @can_throw and not was_behind() { 1 } else { 0 }
  claim before Luck.release(throw, wobble) { throw == aimed and wobble == swing.earned_by(timing) }

  // That's the throw that's kept, among the bags as they lay. The ring and the line go by the same
  // aim and timing, and its swing is over.
  claim every Luck.release returned flown {
    identical(keeping.current, Kept {
      ..old keeping.current,
      in_air: flown,
      last_aim: aimed,
      last_timing: timing,
      mid_swing: none,
    })
  }

  claim not Luck.release called
    or (last kept.save(saved) returned _ and identical(saved, keeping.current))

  if not @can_throw { return }
  keeping.change(next => {
    release(edit next, aimed, swing.earned_by(timing))
    next.last_aim = aimed
    next.last_timing = timing
    next.mid_swing = none
  })
}

task rivals_turn {
  run while @phase == :rival_thinking

  await reply(@opponent, keeping.current.bags)
}

fn reply(against: Rival, take lying: List<Bag>) {
  // The rival throws once, as it chose, with the wobble that's stated for it.
  claim Luck.release.calls.size <= 1
  claim before Luck.release(throw, wobble) {
    last thinking.think(against) returned chosen and throw == chosen and wobble == against.wobble
  }

  aimed = await thinking.think(against, lying)
  await keeping.wait_for_swing_elsewhere()
  throw_rivals_bag(aimed, against.wobble)
}

fn throw_rivals_bag(aimed: Throw, wobble: Wobble) {
  // What leaves its hand is the throw that's kept, among the bags as they lay.
  claim every Luck.release returned flown {
    identical(keeping.current, Kept { ..old keeping.current, in_air: flown })
  }

  claim not Luck.release called
    or (last kept.save(saved) returned _ and identical(saved, keeping.current))

  keeping.change(next => release(edit next, aimed, wobble))
}

// Both sides throw through this, and differ only in their wobble.
fn release(edit next: Kept, aimed: Throw, wobble: Wobble) {
  // A bag that's in the air gets no second try, and no other goes before it has landed.
  claim Luck.release.calls.size == if (old next).in_air is none { 1 } else { 0 }
  claim if (old next).in_air is none {
    last Luck.release(aimed, wobble) returned flown
      and identical(next, Kept { ..old next, in_air: flown })
  } else {
    identical(next, old next)
  }

  if next.in_air is none { next.in_air = Luck.release(aimed, wobble) }
}

// A throw is shown only once it's kept, so nobody can see how it goes and then take it back.
task land_bag {
  run while keeping.current.in_air is some(throw)

  claim before fly_and_count(flown) { flown == throw }

  await fly_and_count(throw)
}

fn fly_and_count(throw: Throw) {
  // It's flown as it was kept, among the bags as they lay.
  claim before motion.fly(flown, among) {
    flown == throw and identical(among, old keeping.current.bags)
  }

  // The match is told where the bags lay once that landing was over.
  claim before Match.record_throw(_, lies) {
    last motion.fly returned left and lies == left.map(thrown => thrown.lie)
  }

  // It stops being kept as in the air just when it's kept as counted, so it's counted once. It's
  // left uncounted only if another page has changed the match.
  claim Match.record_throw.calls.size == if was_behind() { 0 } else { 1 }
  claim before kept.save(saved) {
    last Match.record_throw(counted, _) returned _
      and saved.game == counted
      and saved.in_air is none
  }

  claim was_behind()
    or (last motion.fly returned left
      and last kept.save(saved) returned _
      and identical(saved.bags, left))

  left = await motion.fly(throw, keeping.current.bags)
  await keeping.wait_for_swing_elsewhere()
  keeping.change(next => {
    next.game.record_throw(left.map(thrown => thrown.lie))
    next.bags = left
    next.in_air = none
  })

  motion.clear()
  begin_turn()
}

pub fn score_round() {
  if @phase != :round_over { return }
  keeping.change(next => {
    next.game.score_round()
    next.bags = []
  })

  thinking.forget()
  begin_turn()
}

// If the match still has a bag in the air, or it's the rival's turn, that starts from the top.
pub fn drop_turn() {
  land_bag.restart()
  rivals_turn.restart()
  motion.clear()
  thinking.forget()
}
