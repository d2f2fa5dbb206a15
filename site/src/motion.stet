// A throw as the page shows it, a frame at a time, from the hand until all the bags are still.
import ./bag { Bag }
import ./flight { Flight }
import ./throwing { Throw }
import ./toss { Toss }

// A landing is over in a blink, so it's shown at this share of its real speed.
const landing_pace = 0.6

// All of the round's bags, as a throw has them in this frame. It's none while no throw is shown.
pub var bags: List<Bag>? = none

pub fn clear() { @bags = none }

// Gives the bags as the landing leaves them. Its last frame stays until `clear`.
pub fn fly(throw: Throw, take lying: List<Bag>) -> List<Bag> {
  claim before Flight.new(flown) { flown == throw }
  claim before Toss.new(among, landed) { identical(among, lying) and landed == throw }
  claim any Toss.tick(landed) returned _ { landed.is_over and identical(result, landed.bags) }

  path = Flight(throw)
  var landing = Toss(lying, throw), seconds = 0.0
  var last_frame = await Window.next_frame()
  while not landing.is_over {
    invariant not landing.is_over or any Toss.tick(landed) returned _ { identical(landed, landing) }

    now = await Window.next_frame()

    // A hidden tab gets no frames, so a long gap counts as a short one.
    seconds += min(now - last_frame, 500.0) / 1000.0
    last_frame = now
    due = (seconds - path.handover_time()) * landing_pace
    while not landing.is_over and landing.seconds() < due { landing.tick() }

    @bags = if due < 0.0 { lying + [path.bag_at(seconds)] } else { landing.bags }
  }

  landing.bags
}
