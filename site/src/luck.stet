// All that's left to chance in a match. It's a port so that a page test can see each throw that's
// made, and choose where it comes down.
import random
import ./throwing { Throw, Wobble }

pub port Luck {
  // What really leaves the hand of someone who aims like this.
  release(aimed: Throw, wobble: Wobble) -> Throw
    claim throwing.is_within_wobble(result, aimed, wobble)

  // From 0 to 1. It varies the misses that the rival imagines.
  whim() -> F64
}

pub data Chance {}

pub Chance is Luck {
  fn release(self, aimed: Throw, wobble: Wobble) -> Throw {
    var dice = random.new(Random.below(1_000_000_000))
    aimed.wobbled(wobble, edit dice)
  }

  fn whim(self) -> F64 { F64(Random.below(1000)) / 1000.0 }
}
