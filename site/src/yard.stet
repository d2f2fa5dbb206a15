// What the yard shows of the match: its bags, and the marks of the throw at hand.
import ./aim
import ./hands
import ./keeping
import ./motion
import ./picture/bags { SeenBag }
import ./picture/meter { Meter }
import ./picture/scene { Guide, Marks, Ring, Scene }
import ./play
import ./swing
import ./thinking

const players_color = "#fff"
const rivals_color = "#9cc8ff"

// When the latest frame of a swing began.
var frame_time = 0.0

pub live shown = Scene { bags: seen_bags(), marks: marks() }

// Only a swing's marks move with the clock, so at other times the scene is left as it is.
pub fn begin_frame(time: F64) {
  if hands.swinging is not none { @frame_time = time }
}

fn seen_bags() -> List<SeenBag> {
  var seen = List<SeenBag>()
  for i, thrown in (motion.bags else keeping.current.bags) {
    seen.push(SeenBag { bag: thrown, side: play.game.round.owner(i) })
  }

  seen
}

fn marks() -> Marks {
  // During a swing, the ring is what letting go would earn.
  claim if hands.swinging is some(held)
      and swing.let_go(held.held_at(@frame_time)) is some(timing) {
    result.guide is some(guide) and guide.throw == held.aimed and guide.wobble == timing.wobble()
  }

  // While a swung bag moves, the ring is the one that it was thrown with, whatever the hand is now.
  claim if keeping.current.last_timing is not none and play.phase == :players_bag_moving {
    result.ring == Ring {
      aim: keeping.current.last_aim.spot,
      wobble: swing.earned_by(keeping.current.last_timing),
    }
  }

  of_phase = match play.phase {
    :aiming if hands.swinging is none => marks_of_aim()
    :players_bag_moving => Marks { ring: earned_ring() }
    :rival_thinking => Marks { guide: rivals_guide() }
    // The guide stays until the bag's first frame.
    :rivals_bag_moving if motion.bags is none => Marks { guide: rivals_guide() }
    else => Marks {}
  }

  held = hands.swinging else return of_phase
  time = held.held_at(@frame_time)
  guide = Guide { throw: held.aimed, wobble: swing.wobble_at(time), color: players_color }
  Marks { ..of_phase, guide, meter: Meter { aim: held.aimed.spot, held: time } }
}

fn marks_of_aim() -> Marks {
  if play.hand == :steady {
    return Marks {
      guide: Guide { throw: aim.aimed, wobble: swing.steady_wobble, color: players_color },
    }
  }

  Marks {
    guide: Guide { throw: aim.aimed, wobble: swing.tightest_earned, color: players_color },
    ring: Ring { aim: aim.aimed.spot, wobble: swing.widest_earned },
    meter: Meter { aim: aim.aimed.spot, held: 0s },
  }
}

// A steady hand's bag has none.
fn earned_ring() -> Ring? {
  timing = try keeping.current.last_timing
  Ring { aim: keeping.current.last_aim.spot, wobble: timing.wobble() }
}

fn rivals_guide() -> Guide? {
  thought = try thinking.in_mind
  Guide { throw: thought.plan.throw, wobble: play.opponent.wobble, color: rivals_color }
}
