import ./shelter

fn laid(things: [(Keepsake, Place)]) -> List<Piece> {
  things.map(((keepsake, place)) => Piece { keepsake, place, catches_at: keepsake.catches_at })
}

test "the fire runs along what touches, and stops at a gap" {
  fire = burn(laid([(:lavender, 9), (:feather, 7), (:ribbon, 6), (:cinnamon, 0)]))
  expect fire.burned.map(piece => piece.keepsake) == [:cinnamon, :feather, :ribbon]
  expect fire.survivors() == [:lavender]
  expect fire.warmth() == 3 * 2 + 2 + 2
}

test "heat adds up, and a keepsake catches at its number exactly" {
  expect burn(laid([(:cinnamon, 0), (:bell, 7), (:ribbon, 1)])).survivors() == [:bell]
  expect burn(laid([(:cinnamon, 0), (:bell, 7), (:candle, 1)])).survivors().is_empty()
}

test "two things can't set each other alight" {
  expect burn(laid([(:myrrh, 0), (:orange, 1)])).burned.is_empty()
}

test "the egg hatches at 30 warmth, if something is spared" {
  hearth = [(Keepsake.cinnamon, Place(1)), (:myrrh, 2), (:candle, 3), (:orange, 4), (:ribbon, 12)]
  expect burn(laid(hearth + [(:bell, 11), (:yarn, 6)])).warmth() == 29
  expect burn(laid(hearth + [(:bell, 11), (:yarn, 6)])).verdict() == :too_cool
  expect burn(laid(hearth + [(:mitten, 11), (:yarn, 6)])).warmth() == 30
  expect burn(laid(hearth + [(:mitten, 11), (:yarn, 6)])).verdict() == :hatches
  expect burn(laid(hearth + [(:mitten, 11)])).verdict() == :too_fierce
}

// A life ends with 12 to 14 keepsakes, and this runs the fire for every such set of new ones.
test "whatever was gathered, a nest can hatch the egg and save any one keepsake" {
  set_time_limit(5m)
  var sets_tried = 0
  for bits in 0..(1 << Keepsake.all.size) {
    if not (12 <= bits.count_ones() <= 14) { continue }
    gathered = Keepsake.all.filter(keepsake => (bits >> Int(keepsake)) & 1 == 1)
    sets_tried += 1
    for treasure in gathered {
      built = shelter.sheltering(treasure, gathered)
      fire = burn(laid(gathered.map(keepsake => (keepsake, built.place_of(keepsake)))))
      expect fire.verdict() == :hatches
      expect heat_at(built.place_of(treasure), fire.burned) == 0
    }
  }

  expect sets_tried == 18_564 + 8568 + 3060
}
