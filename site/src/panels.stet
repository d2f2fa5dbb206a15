// What the page says about the match.
import widgets/dialog
import ./hands
import ./keeping
import ./opening
import ./play
import ./rival { Rival }
import ./scoring { Side }
import ./swing { Hand }
import ./thinking

const tightest_cm = swing.tightest_earned / 10
const widest_cm = swing.widest_earned / 10

fn news() -> Text {
  match play.phase {
    :aiming => "You to throw"
    :players_bag_moving => "Your bag is moving"
    :rival_thinking => "{play.opponent.title} is thinking"
    :rivals_bag_moving => "{play.opponent.title}'s bag is moving"
    :round_over => news_of_round()
    :won(side) => "{play.name_of(side)} won the match!"
  }
}

fn news_of_round() -> Text {
  scorer = play.game.round.scorer() else return "The bags cancel out"
  "{play.name_of(scorer)} took the round by {play.game.round.award(scorer)}"
}

pub view Scoreboard() {
  if opening.is_stand_in {
    <small role="alert">"The old match couldn't be read. This one is new."</small>
  }
  <section class="scores">
    for side in Side.all {
      <div class="score" class.blue={side == :blue}>
        <span>{play.name_of(side)}</span>
        <strong>"{play.game.score(side)}"</strong>
        <small>
          "{play.game.round.points(side)} this round · {play.game.round.bags_left(side)} left"
        </small>
        <ul>
          <li>"{play.game.round.count(side, :in_hole)} in the hole"</li>
          <li>"{play.game.round.count(side, :on_board)} on the board"</li>
        </ul>
      </div>
    }
  </section>
  <p><b role="status">{news()}</b><span class="muted">" · first to {play.game.goal}"</span></p>
}

pub view SwingNews() {
  <div class="swing-news" aria-live="polite">
    if keeping.current.last_timing is some(timing) { <p>{timing.line()}</p> }
    if hands.was_too_short { <p class="hint">"Hold to swing, and let go on the mark"</p> }
  </div>
}

pub view FinalScore() {
  winner = play.game.winner() else return

  <section class="final" class.blue={winner == :blue}>
    <h2>"{play.name_of(winner)} won"</h2>
    <p>"{play.game.score(winner)} to {play.game.score(winner.other())}"</p>
  </section>
}

pub view RivalsHead() {
  <section>
    <h2>"In {play.opponent.title}'s head"</h2>
    <small class="muted">
      "Wobbles up to {play.opponent.wobble / 10} cm. Tries each throw {rival.tries_per_plan} times, "
      "and rates it by the points that it gains on you, on average. Having a bag in the lane "
      "counts for {rival.lane_bonus} more, until the round's last throw."
    </small>
    if not thinking.thoughts.is_empty() {
      <p class="headings muted"><span>"Plan"</span><span>"Points gained on you"</span></p>
    }
    for i, thought in thinking.thoughts key i {
      <p class="thought" class.chosen={thinking.chosen == i}>
        <span>"{thought.plan.tactic.label}, {thought.plan.detail}"</span>
        <span>{thought.worth().round_to(1).to_fixed(1)}</span>
      </p>
    }
  </section>
}

pub view NewMatch() {
  var is_open = false
  var hand = play.hand

  fn open() {
    @hand = play.hand
    @is_open = true
  }

  <button on.click={open()}>"New match"</button>
  if @is_open {
    <dialog.Dialog aria-label="Choose a hand and a rival" on.close={@is_open = false}>
      <div class="stack">
        <h2>"How will you throw?"</h2>
        <div class="segmented">
          for choice in Hand.all {
            <button aria-pressed={@hand == choice} on.click={@hand = choice}>{choice.label}</button>
          }
        </div>
        <small class="muted">
          "Time a swing for a wobble of {tightest_cm} to {widest_cm} cm, or throw "
          "with one press, within {swing.steady_wobble / 10} cm."
        </small>
        <h2>"Who will you play?"</h2>
        for choice in Rival.all {
          <button
            on.click={
              opening.new_match(choice, @hand)
              @is_open = false
            }
          >
            {choice.title}
          </button>
          <small class="muted">"{choice.about}. Wobbles up to {choice.wobble / 10} cm."</small>
        }
        <button class="ghost" on.click={@is_open = false}>"Keep playing"</button>
      </div>
    </dialog.Dialog>
  }
}

pub view Help() {
  <section class="stack">
    <h2>"How to play"</h2>
    <small class="muted">
      "Drag on the board to aim, or Tab to it for the arrow keys and Space. "
      "The hole is 3 and the board is 1, and only the difference scores. "
      "Space on the board scores a round too, and H there changes hands."
    </small>
    if play.hand == :swing {
      <small class="muted">
        "Your bag lands in the ring. Letting go on the mark, at {swing.mark.ms()} ms, earns "
        "{tightest_cm} cm, and each 10 ms early or late adds 1, up to {widest_cm}. "
        "A swing counts from {swing.counts_from.ms()} ms. If it's then cut off, or held for "
        "{swing.longest.ms().with_commas()} ms, the bag goes within {widest_cm} cm. "
        "To throw with one press, choose Steady hand on the switch, at any time."
      </small>
    } else {
      <small class="muted">
        "Your bag lands in the ring, within {swing.steady_wobble / 10} cm. "
        "To time your own throws, choose Swing on the switch, at any time."
      </small>
    }
  </section>
}
