test "threads pass a tug along the bag, and neither add momentum nor lose it" {
  var bag = Bag(List.filled_by(bead_count, i => Bead { position: flat_place(i, :slick) }))
  bag.beads[0].velocity = Vector { y: -3.0 }
  bag.pull_threads(0.004)
  expect bag.beads[beads_across].velocity.y < 0.0
  expect bag.beads.sum(bead => bead.velocity.y).is_near(-3.0, 1e-9)
}
