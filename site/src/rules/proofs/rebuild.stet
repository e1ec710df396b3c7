// Why the plain nest always hatches. Even the poorest 11 keepsakes all catch in it, but for one,
// and they give the egg exactly 30.
part of rebuild

spec fn is_no_better(a: Keepsake, than: Keepsake) -> Bool {
  a.heat < than.heat or (a.heat == than.heat and a.catches_at >= than.catches_at)
}

spec fn is_best_first(fuel: [Keepsake]) -> Bool {
  every later in 0..fuel.size {
    every at in 0..later {
      fuel[later] != fuel[at] and is_no_better(fuel[later], fuel[at])
    }
  }
}

// The heat that's given off at a place.
spec fn given_at(place: Place, burned: [Piece]) -> Int {
  claim result >= 0

  burned.sum(piece => if piece.place == place { Int(piece.heat()) } else { 0 })
}

// The keepsake has burned at that place, or else it didn't get enough heat to light a new one.
spec fn has_settled(keepsake: Keepsake, place: Place, burned: [Piece]) -> Bool {
  given_at(place, burned) >= keepsake.heat or heat_at(place, burned) < keepsake.catches_at
}

proof fn settles(pieces: [Piece], keepsake: Keepsake, place: Place) {
  require any piece in pieces {
    piece.keepsake() == keepsake
      and piece.place == place
      and piece.catches_at <= keepsake.catches_at
  }

  claim has_settled(keepsake, place, fire.burn(pieces).burned)
}

proof fn spares_what_nothing_touches(pieces: [Piece], treasure: Keepsake, place: Place) {
  require not is_inner(place), every piece in pieces { not are_touching(place, piece.place) }
  require pieces.any(piece => piece.keepsake() == treasure)
  require every piece in pieces { piece.keepsake() != treasure or piece.place == place }
  claim fire.burn(pieces).spares(treasure)
    and not fire.burn(pieces).burned.any(piece => piece.keepsake() == treasure)

  burned = fire.burn(pieces).burned
  prove every piece in burned { not are_touching(place, piece.place) }
}

// There are only so many poor keepsakes, so the first few of any 11 are good ones.
proof fn is_good_fuel(fuel: [Keepsake]) {
  require is_best_first(fuel), fuel.size >= 11
  claim fuel[0].heat >= 3
  claim every at in 0..=8 { fuel[at].heat >= 2 and fuel[at].catches_at <= 5 }
  claim every at in 0..=6 { fuel[at].catches_at <= 4 }
  claim any at in 0..=4 { fuel[at].catches_at <= 2 }

  poorest: [Keepsake] = [:shell, :bell]
  poor: [Keepsake] = [:acorn, :button] + poorest
  cool: [Keepsake] = [:feather, :paper_boat, :lavender, :ribbon, :yarn, :mitten] + poor

  // Only ten give less than 3 heat, and only two of those give less than 2.
  if fuel[0].heat < 3 { pigeonhole(fuel, it => it, cool) }
  if fuel[8].heat < 2 { pigeonhole(fuel[8..], it => it, poorest) }

  // Only four need more than 4 to catch, and they come last.
  if poor.has(fuel[6]) { pigeonhole(fuel[6..], it => it, poor) }

  // The mitten comes too late to be among the first five, which leaves four that need 3 or 4.
  if is_no_better(fuel[4], :mitten) { pigeonhole(fuel[4..], it => it, [Keepsake.mitten] + poor) }
}

proof fn heats(place: Place, a: Place, b: Place, c: Place, burned: [Piece]) {
  require a != b, b != c, a != c
  require are_touching(place, a), are_touching(place, b), are_touching(place, c)
  claim heat_at(place, burned)
    >= (if is_inner(place) { phoenix_flame } else { 0 })
      + given_at(a, burned)
      + given_at(b, burned)
      + given_at(c, burned)
}

proof fn warms(burned: [Piece]) {
  claim burned.sum(piece => piece.warmth())
    >= 2 * (
      given_at(1, burned) + given_at(2, burned) + given_at(3, burned) + given_at(4, burned)
        + given_at(5, burned)
    )
      + given_at(9, burned)
      + given_at(10, burned)
      + given_at(11, burned)
      + given_at(12, burned)
      + given_at(13, burned)
}

proof fn is_warm_enough(fuel: [Keepsake], burned: [Piece]) {
  require is_best_first(fuel), fuel.size >= 11
  require every at in 0..11 { has_settled(fuel[at], hearth[at], burned) }
  claim burned.sum(piece => piece.warmth()) >= 30

  is_good_fuel(fuel)

  // The phoenix lights one of the inner five, and each of those lights the next.
  heats(1, 0, 2, 9, burned)
  heats(2, 1, 3, 9, burned)
  heats(3, 2, 4, 11, burned)
  heats(4, 3, 5, 13, burned)
  heats(5, 4, 0, 15, burned)
  prove given_at(3, burned) >= 3
  prove given_at(1, burned) >= 2
    and given_at(2, burned) >= 2
    and given_at(4, burned) >= 2
    and given_at(5, burned) >= 2

  // The outer ring catches between the best two, and the fire spreads both ways from there.
  heats(11, 2, 3, 10, burned)
  prove given_at(11, burned) >= 2
  heats(12, 3, 11, 13, burned)
  prove given_at(12, burned) >= 2
  heats(10, 2, 11, 9, burned)
  prove given_at(10, burned) >= 2
  heats(13, 3, 4, 12, burned)
  heats(9, 1, 2, 10, burned)
  warms(burned)
}
