// The rival's thinking, as the page shows it: a plan at a time, and then the choice.
import worker
import ./bag { Bag }
import ./luck { Luck }
import ./rival { Rival, Thought }
import ./throwing { Throw }

pub var thoughts: List<Thought> = []

// Which of those the rival settled on.
pub var chosen: Int? = none

// That one, or until then the latest.
pub live in_mind = @thoughts.get(@chosen else (@thoughts.size - 1))

pub fn forget() {
  @thoughts = []
  @chosen = none
}

pub fn think(against: Rival, take lying: List<Bag>) -> Throw {
  claim any rival.choose(rated) returned best { result == rated[best].plan.throw }

  forget()
  wobble = against.wobble
  whim = Luck.whim()
  for idea in rival.plans(lying) {
    // If the worker's script can't be loaded, the page does the work itself.
    found = await worker.run(() => rival.imagine(lying, idea, wobble, whim))
    @thoughts.push(found else rival.imagine(lying, idea, wobble, whim))
    await sleep(200ms)
  }

  best = rival.choose(@thoughts)
  throw = @thoughts[best].plan.throw
  @chosen = best
  await sleep(700ms)
  throw
}
