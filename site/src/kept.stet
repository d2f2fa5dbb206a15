// The match in its one shape, as the page plays it and as the browser keeps it between visits.
import json { Json }
import ./bag { Bag }
import ./contest { Match }
import ./referee
import ./rival { Rival }
import ./scoring { Side }
import ./swing { Hand, Timing }
import ./throwing { Spot, Throw }

// The bags are kept bead by bead, so that opening the page neither plays them out again nor
// disturbs them. `last_aim` is what the player chose for their last throw, before its wobble.
// `in_air` is a throw that has left the hand, wobble and all, and that `game` and `bags` don't have
// yet. `last_timing` is how the player's last throw of this match was timed, if it was swung, and
// `mid_swing` is what's aimed by a swing that counts and is still held. `hand` is for the next
// press. A match that was kept before there were swings has none, and goes on with a steady one.
pub data Kept {
  opponent: Rival,
  game: Match,
  bags: List<Bag>,
  last_aim: Throw,
  in_air: Throw?,
  hand: Hand = :steady,
  last_timing: Timing? = none,
  mid_swing: Throw? = none,
}

Kept is Json { is_saved = true }

// What a first visit starts with.
pub const fresh = Kept {
  opponent: :dee,
  game: Match(contest.usual_goal),
  bags: [],
  last_aim: Throw { spot: Spot { across: 0, along: 420 }, arc: 36, face: :slick },
  in_air: none,
  hand: :swing,
}

pub const player = Side.red

// What the match is waiting for. A swing that's being held is a part of `aiming`.
pub type Phase =
  | aiming
  | players_bag_moving
  | rival_thinking
  | rivals_bag_moving
  | round_over
  | won(Side)

pub fn Kept.phase(self) -> Phase {
  claim (result == :aiming) == (@game.thrower() == player and @in_air is none)
  claim (result == :players_bag_moving) == (@game.thrower() == player and @in_air is not none)
  claim (result == :rival_thinking) == (@game.thrower() == player.other() and @in_air is none)
  claim (result == :round_over) == @game.round.is_complete()

  if @game.winner() is some(side) { return :won(side) }
  thrower = @game.thrower() else return :round_over
  if thrower == player {
    if @in_air is none { :aiming } else { :players_bag_moving }
  } else {
    if @in_air is none { :rival_thinking } else { :rivals_bag_moving }
  }
}

const storage_key = "bags-on-the-board"

pub fn stored_text() -> Text? { Storage.get(:local, storage_key) }

// It's none if what was kept can't be read, or couldn't be a match.
pub fn load(stored: Text?) -> Kept? { read(stored else return fresh) }

// The whole match goes in one write, so two tabs can't leave a mix of theirs. It returns the text
// that's then stored.
pub fn save(kept: Kept) -> Text? {
  claim last Storage.set(:local, storage_key, text) returned is_written
    and (text is not some(whole) or (is_written and json.spells(whole, kept)))

  encoded = json.encode(kept)
  if Storage.set(:local, storage_key, encoded) { return encoded }

  // An earlier moment of the match mustn't stay, or a reload would undo the throws since then.
  _ = Storage.set(:local, storage_key, none)
  stored_text()
}

// Whether play could have led to this. Match's own claims are checked as it's decoded.
fn Kept.is_possible(self) -> Bool {
  @game.goal == contest.usual_goal
    and @bags.map(thrown => thrown.lie) == @game.round.lies
    and @bags.all(referee.could_be_left)
    and @last_aim.spot.nearest_aim() == @last_aim.spot
    and (@in_air is not some(throw) or (@game.thrower() is not none and is_in_reach(throw.spot)))
    and (@mid_swing is not some(aimed) or (@can_swing() and aimed.spot.nearest_aim() == aimed.spot))
}

// A swing goes on after a change of hands, so it may be kept with either.
fn Kept.can_swing(self) -> Bool { @phase() == :aiming }

// A bag that's thrown much further than this might never come down.
fn is_in_reach(spot: Spot) -> Bool {
  aim = spot.nearest_aim()
  reach = throwing.wobble_ceiling
  aim.across - reach <= spot.across <= aim.across + reach
    and aim.along - reach <= spot.along <= aim.along + reach
}

fn read(text: Str) -> Kept? {
  claim if result is some(found) { found.is_possible() and json.means(text, found) }

  found = try json.try_decode<Kept>(text)
  if found.is_possible() { found } else { none }
}

pub proof fn reads_back_exactly(kept: Kept) {
  claim if kept.is_possible() {
    read(json.encode(kept)) is some(found) and identical(found, kept)
  }
}
