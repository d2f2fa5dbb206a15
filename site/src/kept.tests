import ./helpers { dropped_at, in_hole, match_after, on_grass }
import ./vector { Vector }

const hanger = dropped_at(0, 890)

test "a match reads back as it was, wherever its bags are" {
  count = each(0..=8)
  throws = [in_hole, on_grass, hanger, in_hole] + List.filled(4, dropped_at(20, 700))
  kept = match_after(throws[..count])
  expect read(json.encode(kept)) == kept
}

test "text that isn't a match isn't read" {
  whole = json.encode(match_after([hanger]))
  expect read(each("", `{oops`, `{}`, "null", "[]", whole.first_bytes(whole.size - 1))) is none
}

test "a rival, a goal or an aim that the page doesn't offer isn't read" {
  (real, forged) = each(
    (`"dee"`, `"zed"`),
    (`"goal":21`, `"goal":5`),
    (`"across":0`, `"across":451`),
    (`"along":420`, `"along":-1`),
    (`"arc":36`, `"arc":61`),
  )

  expect read(json.encode(fresh).replace(real, forged)) is none
}

// Whether a match is read with these scores, this side throwing first and this many bags thrown.
fn is_read_at(red: Int, blue: Int, first: Str, thrown: Int) -> Bool {
  text = json.encode(match_after(List.filled(thrown, on_grass)))
    .replace(`"red_score":0`, `"red_score":` + "{red}")
    .replace(`"blue_score":0`, `"blue_score":` + "{blue}")
    .replace(`"first":"red"`, `"first":` + json.quote(first))

  read(text) is some(found) and found.game.score(:red) == red and found.game.score(:blue) == blue
}

test is_read_at {
  20, 20, "blue", 1 => true
  32, 20, "red", 0  => true
  0, 21, "blue", 0  => true
  -1, 5, "blue", 0  => false
  33, 0, "red", 0   => false
  21, 21, "red", 0  => false
  21, 0, "red", 1   => false
  21, 5, "blue", 0  => false
  0, 0, "blue", 0   => false
  0, 5, "red", 0    => false
}

type Damage = lost | added | miscounted | short | torn | not_a_number | moving | unseen | far | sunk

fn shift(edit thrown: Bag, by: Vector) {
  for edit bead in thrown.beads { bead.position += by }
}

test "bags that no landing could have left, or that aren't the round's, aren't read" {
  var kept = match_after([dropped_at(0, 100), on_grass])
  expect read(json.encode(kept)) == kept
  match each(Damage.all) {
    :lost => kept.bags.truncate(1)
    :added => kept.bags.push(kept.bags[1])
    :miscounted => kept.bags[1].lie = :in_hole
    :short => kept.bags[1].beads.truncate(35)
    :torn => kept.bags[0].beads[0].position.x += 0.5
    :not_a_number => kept.bags[1].beads[0].position.x = (-1.0).sqrt()
    :moving => kept.bags[0].beads[0].velocity.y = 1e9
    :unseen => kept.bags[0].presence = 0.0
    :far => shift(edit kept.bags[0], Vector { x: 1.0 })
    :sunk => shift(edit kept.bags[0], Vector { z: -0.1 })
  }

  expect read(json.encode(kept)) is none
}

test "a bag is read as in the air only in someone's turn, and bound for somewhere in reach" {
  (thrown, spot, is_read) = each(
    (7, on_grass.spot, true),
    (8, on_grass.spot, false),
    (0, Spot { across: 1451, along: 0 }, false),
    (0, Spot { across: 0, along: -1001 }, false),
    (0, Spot { across: Int.min_value(), along: Int.max_value() }, false),
  )

  kept = Kept { ..match_after(List.filled(thrown, on_grass)), in_air: Throw { ..on_grass, spot } }
  expect read(json.encode(kept)) == if is_read { some(kept) } else { none }
}

test "a throw at the very end of that reach comes down, and leaves a match that's read" {
  spot = Spot { across: each(-1450, 1450), along: each(-1000, 2220) }
  throw = Throw { spot, arc: each(20, 60), face: :slick }
  expect Kept { ..fresh, in_air: throw }.is_possible() and match_after([throw]).is_possible()
}

test "a swing is read only in the player's turn, with either hand and no bag in the air" {
  swung = Kept { ..fresh, hand: each(Hand.all), mid_swing: hanger, last_timing: :let_go(-6) }
  expect read(json.encode(swung)) == swung
  expect read(
    json.encode(
      each(
        Kept { ..swung, in_air: hanger },
        Kept { ..swung, mid_swing: on_grass },
        Kept { ..match_after([on_grass]), mid_swing: hanger },
        Kept { ..match_after(List.filled(8, on_grass)), mid_swing: hanger },
      )
    )
  ) is none

  expect read(json.encode(swung).replace("-6", each("-71", "60"))) is none
}

test "the last swing's timing is read with either hand" {
  kept = Kept { ..fresh, hand: each(Hand.all), last_timing: :let_go(-6) }
  expect read(json.encode(kept)) == kept
}
