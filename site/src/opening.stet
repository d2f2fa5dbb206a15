// The ways that a page comes by a match: opening the kept one, New match and Play again.
import ./aim
import ./hands
import ./keeping
import ./kept { Kept }
import ./play
import ./rival { Rival }
import ./swing { Hand }

// Whether this match stands in for one that couldn't be read.
pub var is_stand_in = false

// Catching up is just what a reload would do, so the two share this.
task open_when_needed {
  run while keeping.has_to_open

  // Opening may keep something, and so find that yet another page has got in first.
  while keeping.has_to_open { open_kept_match() }
}

fn open_kept_match() {
  // The page has what was read, and drops all that it was doing.
  claim keeping.read called and drop_everything called

  is_readable = keeping.read()
  drop_everything()
  aim.set(keeping.current.last_aim)
  if not is_readable {
    replace_match(play.opponent, play.hand)
    @is_stand_in = true
  } else if keeping.current.mid_swing is some(aimed) {
    play.throw_bag(aimed, :interrupted)
  } else {
    play.begin_turn()
  }
}

// That's said until the first move, which a change of hands isn't.
task end_notice {
  run while not play.can_throw or keeping.current.mid_swing is not none

  @is_stand_in = false
}

pub fn new_match(against: Rival, hand: Hand) {
  keeping.overrule_other_pages()
  replace_match(against, hand)
}

pub fn play_again() { replace_match(play.opponent, play.hand) }

fn replace_match(opponent: Rival, hand: Hand) {
  drop_everything()
  keeping.change(next => next = Kept { ..kept.fresh, opponent, hand, last_aim: next.last_aim })
}

fn drop_everything() {
  claim play.drop_turn called and hands.swinging is none

  play.drop_turn()
  hands.drop_swing()
  @is_stand_in = false
}
