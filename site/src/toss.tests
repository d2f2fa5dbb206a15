import random { Rng }
import ./bag { Bead }
import ./board
import ./helpers { bags_after, lies_after, throw_at }
import ./throwing { Face, Spot }

const slide = throw_at(0, 300, 35, :slick)
const blocker = throw_at(0, 820, 45, :grippy)
const hanger = throw_at(0, 890, 58, :grippy)
const lob = throw_at(0, 990, 58, :grippy)

fn place_of(thrown: Bag) -> Vector { board.from_yard(thrown.center()) }

test "a bag slides as far as a block with its face's friction would" {
  throw = throw_at(180, 150, each(35, 40, 50, 60), each(Face.slick, Face.grippy))
  expect place_of(bags_after([throw])[0]).y.is_near(0.15 + Flight(throw).slide(), 0.03)
}

test "the slick face carries a bag into the hole from where the grippy face stops it" {
  expect lies_after([slide]) == [:in_hole]
  expect place_of(bags_after([Throw { ..slide, face: :grippy }])[0]).y < 0.35
}

test "a blocker stops a slide, but not a lob" {
  expect lies_after([blocker, slide])[1] == :on_board
  expect lies_after([blocker, lob]) == [:on_board, :in_hole]
}

test "a low slick throw shoves a blocker in, and a lower one can follow it" {
  expect lies_after([blocker, throw_at(0, 300, 27, :slick)]) == [:in_hole, :on_board]

  // At this speed the blocker often skips the hole, and a millimeter decides whether it does.
  drives = List.filled_by(10, i => throw_at(0, 200 + 30 * i, 20, :slick))
  expect drives.any(drive => lies_after([blocker, drive]) == [:in_hole, :in_hole])
}

test "a bag can fold over the rim and hang halfway in, and is still on the board" {
  hanging = bags_after([hanger])[0]
  expect hanging.lie == :on_board and hanging.is_folded()
  expect hanging.beads.count(bead => board.from_yard(bead.position).z < 0.0) >= 12
}

test "a bag that drops past a hanging one drags it in, unless its grippy face holds it" {
  slick_hanger = throw_at(0, 870, 60, :slick)
  expect lies_after([slick_hanger]) == [:on_board]
  expect lies_after([slick_hanger, lob]) == [:in_hole, :in_hole]
  expect lies_after([hanger, lob]) == [:on_board, :in_hole]
}

test "a bag that nothing touches doesn't move" {
  expect bags_after([hanger, throw_at(200, 200, 58, :slick)])[0] == bags_after([hanger])[0]
}

test "a bag that lands on another lies on top of it" {
  pile = bags_after([blocker, blocker])
  expect (place_of(pile[1]).z - place_of(pile[0]).z).is_near(2.0 * bag.bead_radius, 0.004)
}

test "a bag that has been removed is no longer seen, and isn't in the way of the next" {
  miss = throw_at(420, 600, 45, :grippy)
  bags = bags_after([miss, miss])
  expect bags[0].presence == 0.0
  expect bags[1] == bags[0]
}

test "a crowded round comes to rest with no bag torn, sunk or left in the air" (seed: u32) {
  set_time_limit(120s)
  expect_sound_round(Spot { across: 0, along: 780 }, seed)
}

// With too few passes under a squeeze, the seventh bag of this round ended 15 mm into another.
test "a bag that's squeezed in a pile doesn't dent another" {
  set_time_limit(120s)
  expect_sound_round(Spot { across: 0, along: 780 }, 1294005600)
}

test "a round at an edge or a corner comes to rest as soundly" {
  set_time_limit(120s)
  (across, along) = each((0, 0), (-305, 600), (0, 1150), (305, 1220))
  expect_sound_round(Spot { across, along }, 1)
}

// Throws eight bags at about the same spot, with all sorts of arcs and both faces.
fn expect_sound_round(spot: Spot, seed: u32) {
  var luck = random.new(seed), bags = List<Bag>()
  for _ in 0..8 {
    face = if luck.chance(0.4) { Face.slick } else { :grippy }
    var toss = Toss(bags, Throw { spot, arc: luck.between(20, 60), face }.wobbled(180, edit luck))
    while not toss.is_over { tick_and_watch_the_hole(edit toss) }
    expect toss.seconds() < 6.0
    bags = toss.bags
    expect bags.all(referee.could_be_left)
    expect bags.all(thrown => (thrown.presence > 0.0) == (thrown.lie == :on_board))
    expect_soundly_at_rest(bags.filter(thrown => thrown.lie == :on_board))
  }
}

// A bag mustn't earn three points by falling off an edge, or while some of it is still on top.
fn tick_and_watch_the_hole(edit toss: Toss) {
  lies_before = toss.bags.map(thrown => thrown.lie)
  toss.tick()
  for i, thrown in toss.bags {
    if thrown.lie != :in_hole or lies_before[i] == :in_hole { continue }
    places = thrown.beads.map(bead => board.from_yard(bead.position))
    expect places.all(place => place.z < -0.015)
    expect places.any(place => place.x.hypot(place.y - 0.99) < 0.076)
  }
}

fn expect_soundly_at_rest(lying: [Bag]) {
  for i, one in lying {
    expect one.beads.all(bead => (bead.position - one.center()).length() < 0.1)
    var support =
      one.beads.map(bead => board.clearance(bead.position).distance - 0.015).min() else 1.0
    expect support > -0.004
    for j, other in lying {
      if i == j { continue }
      gap = gap_between(one, other)
      expect gap > -0.01
      support = min(support, gap)
    }

    expect support < 0.006
  }
}

fn gap_between(one: Bag, other: Bag) -> F64 {
  gaps = one.beads.flat_map(a => other.beads.map(b => (a.position - b.position).length() - 0.03))
  gaps.min() else 1.0
}

// A moving bag at any tilt, which is over the back of the board or is falling behind it.
fn loose_bag(edit luck: Rng) -> Bag {
  loop {
    spot = Spot { across: luck.between(-120, 120), along: luck.between(900, 1320) }
    center = board.to_yard(spot.local() + Vector { z: throwing.meters(luck.between(-200, 100)) })
    velocity = Vector { x: luck.float() - 0.5, y: 0.5 - 2.5 * luck.float() }
    tilt = 3.0 * luck.float()
    beads = List.filled_by(bag.bead_count, bead => {
      flat = bag.flat_place(bead, :slick)
      Bead { position: center + Vector(flat.x, flat.y * tilt.cos(), flat.y * tilt.sin()), velocity }
    })

    is_clear = beads.all(bead => {
      place = board.from_yard(bead.position)
      place.z > 0.02 or place.y > 1.24
    })

    if is_clear { return Bag(beads) }
  }
}

test "a bag scores three just if every bead of it went down through the hole" (seed: u32) {
  var luck = random.new(seed)
  var toss = Toss { bags: [loose_bag(edit luck)] }
  var has_gone_through = List.filled(bag.bead_count, false)
  while toss.bags[0].lie == :on_board and not toss.is_over {
    before = toss.bags[0].beads.map(bead => board.from_yard(bead.position))
    toss.tick()
    for i, bead in toss.bags[0].beads {
      place = board.from_yard(bead.position)
      if before[i].z >= -0.01 and place.z < -0.01 {
        has_gone_through[i] = place.x.hypot(place.y - 0.99) < 0.076
      }
    }
  }

  is_below = toss.bags[0].beads.all(bead => board.from_yard(bead.position).z < -0.02)
  expect (toss.bags[0].lie == :in_hole) == (is_below and has_gone_through.all(it => it))
  expect not is_below or toss.bags[0].lie != :on_board
}
