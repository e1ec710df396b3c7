import ./shelter

fn laid(things: [(Keepsake, Place)]) -> List<Piece> {
  things.map(((keepsake, place)) => Piece {
    thing: :keepsake(keepsake),
    place,
    catches_at: keepsake.catches_at,
  })
}

test "the fire runs along what touches, and stops at a gap" {
  fire = burn(laid([(:lavender, 9), (:feather, 7), (:ribbon, 6), (:cinnamon, 0)]))
  expect fire.burned.filter_map(piece => piece.keepsake()) == [:cinnamon, :feather, :ribbon]
  expect fire.survivors() == [:lavender]
  expect fire.warmth() == 3 * 2 + 2 + 2
}

test "heat adds up, and a keepsake catches at its number exactly" {
  expect burn(laid([(:cinnamon, 0), (:bell, 7), (:ribbon, 1)])).survivors() == [:bell]
  expect burn(laid([(:cinnamon, 0), (:bell, 7), (:candle, 1)])).survivors().is_empty()
}

test "two things can't set each other alight" {
  expect burn(laid([(:myrrh, 0), (:orange, 1)])).burned.is_empty()
}

test "the egg hatches at 30 warmth, if something is spared" {
  hearth = [(Keepsake.cinnamon, Place(1)), (:myrrh, 2), (:candle, 3), (:orange, 4), (:ribbon, 12)]
  expect burn(laid(hearth + [(:bell, 11), (:yarn, 6)])).warmth() == 29
  expect burn(laid(hearth + [(:bell, 11), (:yarn, 6)])).verdict() == :too_cool
  expect burn(laid(hearth + [(:mitten, 11), (:yarn, 6)])).warmth() == 30
  expect burn(laid(hearth + [(:mitten, 11), (:yarn, 6)])).verdict() == :hatches
  expect burn(laid(hearth + [(:mitten, 11)])).verdict() == :too_fierce
}

test "a lump catches at 2, and gives 5 heat to what it touches and to the egg" {
  expect burn(laid([(:ribbon, 0), (:acorn, 8)]) + [lump_at(7)]).warmth() == 2 * 2 + 5 + 2
  expect burn(laid([(:bell, 6)]) + [lump_at(0)]).survivors() == [:bell]
  expect burn([lump_at(0), lump_at(1), lump_at(12)]).warmth() == 20

  // The bell catches from the phoenix and the first lump, but gives only 1 to the second.
  expect burn(laid([(:bell, 1)]) + [lump_at(0), lump_at(8)]).spared == [lump_at(8)]
}

test "a nest that spares only lumps spares nothing" {
  hearth = [lump_at(2), lump_at(3)] + laid([(:myrrh, 1), (:candle, 4)])
  expect burn(hearth + [lump_at(6)]).verdict() == :too_fierce
  expect burn(hearth + laid([(:yarn, 6)])).verdict() == :hatches
}

// A life ends with 12 to 14 keepsakes, and this runs the fire for every such set of new ones.
test "whatever was gathered, a nest can hatch the egg and save any one keepsake" {
  set_time_limit(5m)
  var sets_tried = 0
  for bits in 0..(1 << Keepsake.all.size) {
    if not (12 <= bits.count_ones() <= 14) { continue }
    gathered = Keepsake.all.filter(keepsake => (bits >> Int(keepsake)) & 1 == 1)
    sets_tried += 1
    for treasure in gathered {
      built = shelter.sheltering(treasure, gathered)
      fire = burn(laid(gathered.map(keepsake => (keepsake, built.place_of(keepsake)))))
      expect fire.verdict() == :hatches
      expect heat_at(built.place_of(treasure), fire.burned) == 0
    }
  }

  expect sets_tried == 18_564 + 8568 + 3060
}
