fn as_new(keepsakes: [Keepsake]) -> List<Worn> {
  keepsakes.map(keepsake => Worn { keepsake, catches_at: keepsake.catches_at })
}

const hottest: List<Keepsake> = [:myrrh, :cinnamon, :star_anise, :pine_cone, :candle, :orange]

test "six hot keepsakes can be enough, but five never are, and nor is an empty nest" {
  expect can_save_each(as_new(hottest))
  expect not can_save_each(as_new(hottest[..each(0..=5)]))
}

test "it's not enough that some of the keepsakes could be saved" {
  // Saving the bell leaves 2 × 16 warmth, but saving the myrrh leaves only 2 × 13.
  things = as_new(hottest[..5] + [Keepsake.bell])
  expect hatches_and_spares(rebuilt(:bell, things), :bell, things)
  expect not can_save_each(things)
}

test "a rebuild finds a nest where the plain one is too cool" {
  (treasure, fuel): (Keepsake, List<Keepsake>) = match each(0..2) {
    // The plain nest has 2 × 13 + 2. Filling the inner ring makes 30, and the bell can bear that.
    0 => (:bell, [:cinnamon, :candle, :pine_cone, :ribbon, :yarn, :feather])

    // Every one has to burn, so the bell and the shell each need three neighbors alight.
    else => (
      :candle,
      [:orange, :feather, :paper_boat, :lavender, :ribbon, :yarn, :acorn, :shell, :bell, :button],
    )
  }

  things = as_new(fuel + [treasure])
  expect not hatches_and_spares(plain_nest(treasure, fuel + [treasure]), treasure, things)
  expect hatches_and_spares(rebuilt(treasure, things), treasure, things)
}

test "wear counts, since a worn keepsake can't lie as near the fire" {
  var things = as_new([:bell, :cinnamon, :candle, :pine_cone, :ribbon, :yarn, :feather])
  things[0].catches_at = 2
  expect not hatches_and_spares(rebuilt(:bell, things), :bell, things)
}

test "twelve keepsakes get the plain nest, as they always have" {
  gathered = Keepsake.all[each(0..=6)..][..12]
  for treasure in gathered {
    expect rebuilt(treasure, as_new(gathered)) == plain_nest(treasure, gathered)
  }
}

// A life ends with 12 to 14 keepsakes, and this runs the fire for every such set of new ones.
test "whatever was gathered, a nest can hatch the egg and save any one keepsake" {
  set_time_limit(5m)
  var sets_tried = 0
  for bits in 0..(1 << Keepsake.all.size) {
    if not (12 <= bits.count_ones() <= 14) { continue }
    gathered = Keepsake.all.filter(keepsake => (bits >> Int(keepsake)) & 1 == 1)
    sets_tried += 1
    for treasure in gathered {
      built = plain_nest(treasure, gathered)
      blaze = fire.burn(laid_in(built, as_new(gathered)))
      expect blaze.verdict() == :hatches
      expect heat_at(built.place_of(treasure), blaze.burned) == 0
    }
  }

  expect sets_tried == 18_564 + 8568 + 3060
}
