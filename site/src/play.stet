// The match that's being played, and the steps that move it on.
import browser
import ./bag { Bag }
import ./contest { Match }
import ./flight { Flight }
import ./kept { Kept, player }
import ./luck { Luck }
import ./motion
import ./rival { Rival }
import ./scoring { Side }
import ./swing { Hand, Holder, Swing, Timing }
import ./thinking
import ./throwing { Throw, Wobble }
import ./toss { Toss }

// The kept match as this page last read it or wrote it. Any other text there is another page's.
var known_text = kept.stored_text()

// The match that this page opened with, or last took up.
var loaded = kept.load(@known_text)
live opened = @loaded else kept.fresh
pub var times_caught_up = 0

pub var opponent = @opened.opponent
pub var hand = @opened.hand
pub var game = @opened.game
pub var bags = @opened.bags
pub var last_aim = @opened.mid_swing else @opened.last_aim
pub var last_timing = @opened.last_timing
var is_busy = @opened.in_air is not none

// A throw that has left the hand of the side whose turn it is, and hasn't been counted yet.
var in_air = @opened.in_air

pub live phase = kept.phase_of(@game, @in_air is not none)

pub var swinging: Swing? = none

// What that swing has aimed, once it counts.
var mid_swing: Throw? = none

// Whether to tell the player that their last press was too short to be a swing.
pub var was_too_short = false

// Steady hand is never told to hold.
tested claim @hand == :swing or not @was_too_short

// A busy page can hear of a press well after it began, so its time is compared with this.
var turn_began = 0.0

// Whether this match stands in for one that couldn't be read. That's said until the next move.
pub var is_stand_in = false

// Between throws, the bags that are shown are the ones that are counted.
tested claim @in_air is not none or motion.bags is none

// During one, those are the bags that it was thrown among.
tested claim @bags.map(thrown => thrown.lie) == @game.round.lies

pub live can_throw = not @is_busy and @game.thrower() == player

// Nothing else moves the match on while a swing is held.
tested claim @swinging is none or @can_throw
tested claim @mid_swing is none or @mid_swing == @swinging?.aimed

// The wobble of the player's last throw, which is also the one that its ring shows.
pub live last_wobble = swing.earned_by(@last_timing)

pub fn name_of(side: Side) -> Text {
  if side == player { "You" } else { @opponent.title }
}

task pick_up {
  restart on @times_caught_up

  carry_on.stop()
  if @loaded is none {
    start(@opponent, @hand)
    @is_stand_in = true
  } else if @opened.mid_swing is some(aimed) {
    throw_bag(aimed, :interrupted)
  } else {
    carry_on(none, @opponent, in_air: @opened.in_air)
  }
}

// A browser that keeps nothing has no match to be behind.
fn is_behind() -> Bool {
  claim last Storage.get(:local, _) returned found
    and result == (found is not none and found != @known_text)

  stored = kept.stored_text()
  stored is not none and stored != @known_text
}

// Leaves the vars as if the page had just been opened. `pick_up` carries on from there.
fn take_up() {
  claim last kept.load(text) returned found and text == @known_text and identical(found, @loaded)
  claim @opponent == @opened.opponent and @game == @opened.game and identical(@bags, @opened.bags)
  claim @in_air == @opened.in_air and @hand == @opened.hand and @swinging is none

  @known_text = kept.stored_text()
  @loaded = kept.load(@known_text)
  @opponent = @opened.opponent
  @hand = @opened.hand
  @game = @opened.game
  clear_board()
  @bags = @opened.bags
  @last_aim = @opened.mid_swing else @opened.last_aim
  @last_timing = @opened.last_timing
  @in_air = @opened.in_air
  @is_busy = @opened.in_air is not none
  clear_swing()
  @was_too_short = false
  @is_stand_in = false
}

// Returns true if the page had fallen behind. Its caller then has to drop what it was doing.
fn catch_up() -> Bool {
  claim last is_behind returned was_behind and result == was_behind

  if not is_behind() { return false }
  take_up()
  @times_caught_up += 1
  true
}

spec fn had_to_catch_up() -> Bool { catch_up returned true }

// This doesn't follow each write, since it would cut off a swing that another page is holding.
pub fn watch_for_return() {
  window.on_focus(_ => _ = catch_up())
  window.on_pageshow(_ => _ = catch_up())
  document.on_visibilitychange(_ => if not document.hidden { _ = catch_up() })
}

type FellBehind {}

// For a page that's moving on by itself. The player may be in the middle of a swing in another, and
// taking that up would throw it as interrupted, so it's given time to end.
fn make_sure_of_match() {
  var seen = @known_text
  while kept.stored_text() != seen {
    seen = kept.stored_text()
    if kept.load(seen)?.mid_swing is not none { await sleep(swing.longest) }
  }

  if is_behind() { fail FellBehind {} }
}

fn keep(is_move: Bool = true) {
  // No page writes over a match that it hasn't seen.
  claim before kept.save(_) { last is_behind returned false }

  claim last kept.save(saved) returned _
    and saved.opponent == @opponent
    and saved.game == @game
    and identical(saved.bags, @bags)
    and saved.last_aim == @last_aim
    and saved.in_air == @in_air
    and saved.hand == @hand
    and saved.last_timing == @last_timing
    and saved.mid_swing == @mid_swing

  if is_behind() { panic("a page has to catch up before it keeps anything") }
  if is_move { @is_stand_in = false }
  @known_text = kept.save(Kept {
    opponent: @opponent,
    game: @game,
    bags: @bags,
    last_aim: @last_aim,
    in_air: @in_air,
    hand: @hand,
    last_timing: @last_timing,
    mid_swing: @mid_swing,
  })
}

// This works even in a page that has fallen behind.
pub fn start(against: Rival, hand: Hand) {
  if is_behind() { take_up() }
  carry_on.stop()
  @opponent = against
  @hand = hand
  clear_swing()
  @was_too_short = false
  @last_timing = none
  @game = Match(contest.usual_goal)
  @is_busy = false
  @in_air = none
  clear_board()
  keep()
}

pub fn play_again() {
  if not catch_up() { start(@opponent, @hand) }
}

// This is for the next press. Whatever is under way goes on as it was.
pub fn change_hand(hand: Hand) {
  claim had_to_catch_up() or @hand == hand
  claim had_to_catch_up()
    or hand == old @hand
    or (last kept.save(saved) returned _ and saved.hand == hand)

  // No score, bag or turn changes, and nothing is thrown or given a second try.
  claim carry_on never called
  claim had_to_catch_up()
    or (@game == old @game and identical(@bags, old @bags) and @is_busy == old @is_busy)
  claim had_to_catch_up() or (@in_air == old @in_air and identical(motion.bags, old motion.bags))
  claim had_to_catch_up() or (identical(@swinging, old @swinging) and @mid_swing == old @mid_swing)
  claim had_to_catch_up() or @last_timing == old @last_timing

  // Nor would a reload find any of them changed.
  claim before kept.save(saved) {
    saved.game == old @game
      and identical(saved.bags, old @bags)
      and saved.in_air == old @in_air
      and saved.mid_swing == old @mid_swing
  }

  if catch_up() or hand == @hand { return }
  @hand = hand
  @was_too_short = false
  keep(is_move: false)
}

pub fn throw_steadily(aimed: Throw) {
  // A swing that's still held can't be traded for a steady throw.
  claim throw_bag.calls.size == if old @hand == :steady and old @swinging is none { 1 } else { 0 }

  if @hand == :steady and @swinging is none { throw_bag(aimed, none) }
}

pub fn now() -> F64 { window.performance.now() }

pub fn begin_swing(aimed: Throw, holder: Holder, time: F64) {
  // Only a press that began in the player's turn swings, and it never takes another's place.
  claim if old @hand == :swing and old @can_throw and time >= old @turn_began {
    identical(@swinging, some(old @swinging else Swing { aimed, holder, began: time }))
  } else {
    identical(@swinging, old @swinging)
  }

  is_in_turn = @can_throw and time >= @turn_began
  if @hand != :swing or not is_in_turn or @swinging is not none { return }
  @swinging = Swing { aimed, holder, began: time }
  @was_too_short = false
}

task time_swing {
  run while @swinging is some(held)

  claim before end_swing(timing) { timing is some(:too_long) and keep_swing(held) returned _ }

  // A page may go without a word, so a swing is kept as soon as it counts.
  await sleep(swing.counts_from - held.held_at(now()))
  keep_swing(held)
  await sleep(swing.longest - held.held_at(now()))
  end_swing(:too_long)
}

// A busy page's timer may not have kept the swing yet. It's the next page that throws its bag.
pub fn leave() {
  if @swinging is some(held) and held.held_at(now()) >= swing.counts_from { keep_swing(held) }
}

fn keep_swing(held: Swing) {
  claim had_to_catch_up() or (last kept.save(saved) returned _ and saved.mid_swing == held.aimed)

  if catch_up() { return }
  @mid_swing = held.aimed
  keep()
}

pub fn let_go(holder: Holder, time: F64) {
  // What began the swing ends it, with what its time earned, and nothing else does.
  claim end_swing.calls.size == if (old @swinging)?.holder == holder { 1 } else { 0 }
  claim before end_swing(timing) {
    old @swinging is some(swung) and timing == swing.let_go(swung.held_at(time))
  }

  held = @swinging else return
  if holder != held.holder { return }
  timing = swing.let_go(held.held_at(time))
  @was_too_short = timing is none and @hand == :swing
  end_swing(timing)
}

pub fn tell_to_hold() {
  if @can_throw and @swinging is none { @was_too_short = true }
}

pub fn cut_off(time: F64) {
  claim end_swing.calls.size == if old @swinging is none { 0 } else { 1 }
  claim before end_swing(timing) {
    old @swinging is some(swung) and timing == swing.cut_off(swung.held_at(time))
  }

  held = @swinging else return
  end_swing(swing.cut_off(held.held_at(time)))
}

// With no timing, the press was too short to count.
fn end_swing(timing: Timing?) {
  // A swing that counts throws one bag, as it was aimed.
  claim throw_bag.calls.size == if old @swinging is not none and timing is not none { 1 } else { 0 }
  claim before throw_bag(aimed, earned) { (old @swinging)?.aimed == aimed and earned == timing }

  held = @swinging else return
  if timing is not none { return throw_bag(held.aimed, timing) }

  // A busy page may hear of the letting go only after it has kept the swing.
  was_kept = @mid_swing is not none
  clear_swing()
  if was_kept and not catch_up() { keep() }
}

fn clear_swing() {
  @swinging = none
  @mid_swing = none
}

fn throw_bag(aimed: Throw, timing: Timing?) {
  claim carry_on.calls.size <= if old @can_throw { 1 } else { 0 }
  claim not old @can_throw or carry_on called or had_to_catch_up()
  claim before carry_on(thrown, _, in_air, timed) {
    thrown == aimed
      and in_air is none
      and timed == timing
      and last note_throw(aimed, timing) returned _
  }

  if not @can_throw or catch_up() { return }
  note_throw(aimed, timing)
  carry_on(aimed, @opponent, timing: timing)
}

fn note_throw(aimed: Throw, timing: Timing?) {
  // It's what the ring and the line show, and its swing is over.
  claim @last_aim == aimed and @last_timing == timing and @last_wobble == swing.earned_by(timing)
  claim @swinging is none and @mid_swing is none

  clear_swing()
  @last_aim = aimed
  @last_timing = timing
}

pub fn score_round() {
  if catch_up() or @is_busy or not @game.round.is_complete() { return }
  @game.score_round()
  clear_board()
  keep()
  carry_on(none, @opponent)
}

fn clear_board() {
  @bags = []
  motion.clear()
  thinking.forget()
}

// Makes the player's throw with the wobble that its timing earned, if there is one, or finishes one
// that a reload caught in the air. Then it makes the rival's, if that's next.
action carry_on(aimed: Throw?, against: Rival, in_air: Throw? = none, timing: Timing? = none) {
  restart if running

  // Each side throws what it chose, with the wobble that's stated for it.
  claim before Luck.release(throw, wobble) {
    if thinking.think called {
      wobble == against.wobble and last thinking.think(against) returned reply and throw == reply
    } else {
      wobble == swing.earned_by(timing) and throw == aimed
    }
  }

  // Neither side throws twice: only the player's bag, if there is one, goes before the rival's.
  claim before Luck.release(_, _) {
    Luck.release.calls.size == if thinking.think called and aimed is not none { 1 } else { 0 }
  }

  // A throw that was kept in the air is flown as it was, among the same bags, before any other.
  claim before fly(flown, among) {
    Luck.release returned flown or (flown == in_air and identical(among, old @bags))
  }

  claim before Luck.release(_, _) { in_air is none or fly returned _ }

  @is_busy = true
  {
    if in_air is some(throw) { await fly(throw, @bags) }
    if aimed is some(throw) { await pitch(throw, swing.earned_by(timing)) }
    if @game.thrower() == player.other() {
      reply = await thinking.think(against, @bags)
      await make_sure_of_match()
      await pitch(reply, against.wobble)
    }
  } catch FellBehind(_) {
    _ = catch_up()
    return
  }

  @is_busy = false
  @turn_began = now()
}

// Both sides throw through this, and differ only in their wobble.
fn pitch(aimed: Throw, wobble: Wobble) {
  // The bag that flies and lands is the wobbled one, and there's no second try.
  claim Luck.release.calls.size <= 1
  claim before Flight.new(flown) { Luck.release(aimed, wobble) returned flown }
  claim before Toss.new(_, landed) { Luck.release(aimed, wobble) returned landed }

  // It lands among the round's bags, as they lay when it was thrown.
  claim before Toss.new(among, _) { identical(among, old @bags) }

  // It's kept before any of it is shown, so nobody can see how it goes and then take it back.
  claim before fly(flown, among) {
    last kept.save(saved) returned _ and saved.in_air == flown and identical(saved.bags, among)
  }

  lying = @bags
  throw = Luck.release(aimed, wobble)
  @in_air = throw
  keep()
  await fly(throw, lying)
}

// Shows a throw that has left the hand, and then counts it.
fn fly(throw: Throw, take lying: List<Bag>) {
  claim before Flight.new(flown) { flown == throw }
  claim before Toss.new(among, landed) { identical(among, lying) and landed == throw }

  // The match is told where the bags lay once that landing was over.
  claim before Match.record_throw(_, lies) {
    any Toss.tick(landed) returned _ {
      landed.is_over and lies == landed.bags.map(thrown => thrown.lie)
    }
  }

  // It stops being kept as in the air just when it's kept as counted, so it's counted once.
  claim Match.record_throw.calls.size == if succeeds { 1 } else { 0 }
  claim before kept.save(saved) { Match.record_throw returned _ and saved.in_air is none }
  claim if succeeds {
    last kept.save(saved) returned _ and saved.game == @game and identical(saved.bags, @bags)
  }

  // It's left uncounted only if another page has changed the match.
  claim if fails { last is_behind returned true }

  left = await motion.fly(throw, lying)
  await make_sure_of_match()
  motion.clear()
  @game.record_throw(left.map(thrown => thrown.lie))
  @bags = left
  @in_air = none
  keep()
}
