// The lemmas for `wear_never_cools`.
part of fire

// Each piece of a fire is lit by those before it, so if they all burn in `worn`, it does too.
proof fn catches_too(burned: [Piece], worn: [Piece]) {
  require burned.all_distinct(piece => piece.place)
  require every at, piece in burned { heat_at(piece.place, burned[..at]) >= piece.catches_at }
  require every piece in burned {
    any other in worn {
      is_same_thing(piece, other) and other.catches_at <= piece.catches_at
    }
  }

  claim is_among(burned, burn(worn).burned)

  if burned.last() is some(last) {
    before = burned[..burned.size - 1]
    catches_too(before, worn)
    adds_up_to_no_more(
      before,
      burn(worn).burned,
      piece => if are_touching(last.place, piece.place) { Int(piece.heat()) } else { 0 },
    )
    prove heat_at(last.place, burn(worn).burned) >= last.catches_at
  }
}

proof fn adds_up_to_no_more(few: [Piece], many: [Piece], share: fn(Piece) -> Int) {
  require few.all_distinct(piece => piece.place), every piece in many { share(piece) >= 0 }
  require every piece in few {
    any other in many { other.place == piece.place and share(other) == share(piece) }
  }

  claim few.sum(share) <= many.sum(share)

  if few.last() is some(last)
      and many.find_where(other => other.place == last.place and share(other) == share(last))
        is some(at) {
    adds_up_to_no_more(few[..few.size - 1], many.without(at), share)
  }
}
