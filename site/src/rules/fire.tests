import ./hours { inner, outer }

fn laid(things: [(Keepsake, Place)]) -> List<Piece> {
  things.map(((keepsake, place)) => Piece {
    thing: :keepsake(keepsake),
    place,
    catches_at: keepsake.catches_at,
  })
}

test "the fire runs along what touches, and stops at a gap" {
  fire = burn(laid([
    (:lavender, outer(3)), (:feather, outer(1)), (:ribbon, outer(12)), (:cinnamon, inner(12)),
  ]))
  expect fire.burned.filter_map(piece => piece.keepsake()) == [:cinnamon, :feather, :ribbon]
  expect fire.survivors() == [:lavender]
  expect fire.warmth() == 3 * 2 + 2 + 2
}

test "heat adds up, and a keepsake catches at its number exactly" {
  expect burn(laid([(:cinnamon, inner(12)), (:bell, outer(1)), (:ribbon, inner(2))])).survivors()
    == [:bell]
  expect burn(laid([(:cinnamon, inner(12)), (:bell, outer(1)), (:candle, inner(2))]))
    .survivors()
    .is_empty()
}

test "two things can't set each other alight" {
  expect burn(laid([(:myrrh, inner(12)), (:orange, inner(2))])).burned.is_empty()
}

test "the egg hatches at 30 warmth, if something is spared" {
  hearth = [
    (Keepsake.cinnamon, inner(2)),
    (Keepsake.myrrh, inner(4)),
    (Keepsake.candle, inner(6)),
    (Keepsake.orange, inner(8)),
    (Keepsake.ribbon, outer(6)),
  ]
  expect burn(laid(hearth + [(:bell, outer(5)), (:yarn, outer(12))])).warmth() == 29
  expect burn(laid(hearth + [(:bell, outer(5)), (:yarn, outer(12))])).verdict() == :too_cool
  expect burn(laid(hearth + [(:mitten, outer(5)), (:yarn, outer(12))])).warmth() == 30
  expect burn(laid(hearth + [(:mitten, outer(5)), (:yarn, outer(12))])).verdict() == :hatches
  expect burn(laid(hearth + [(:mitten, outer(5))])).verdict() == :too_fierce
}

test "a lump catches at 2, and gives 5 heat to what it touches and to the egg" {
  expect burn(laid([(:ribbon, inner(12)), (:acorn, outer(2))]) + [lump_at(outer(1))]).warmth()
    == 2 * 2 + 5 + 2
  expect burn(laid([(:bell, outer(12))]) + [lump_at(inner(12))]).survivors() == [:bell]
  expect burn([lump_at(inner(12)), lump_at(inner(2)), lump_at(outer(6))]).warmth() == 20

  // The bell catches from the phoenix and the first lump, but gives only 1 to the second.
  expect burn(laid([(:bell, inner(2))]) + [lump_at(inner(12)), lump_at(outer(2))]).spared
    == [lump_at(outer(2))]
}

test "a nest that spares only lumps spares nothing" {
  hearth = [lump_at(inner(4)), lump_at(inner(6))] + laid([(:myrrh, inner(2)), (:candle, inner(8))])
  expect burn(hearth + [lump_at(outer(12))]).verdict() == :too_fierce
  expect burn(hearth + laid([(:yarn, outer(12))])).verdict() == :hatches
}
