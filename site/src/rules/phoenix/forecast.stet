// What lighting the nest would do, which the keeper is shown beforehand.
part of phoenix

pub fn Phoenix.fires_survived(self, keepsake: Keepsake) -> Int {
  claim 0 <= result < @life()

  @memory.fires_survived(keepsake, @life())
}

pub fn Phoenix.piece(self, keepsake: Keepsake) -> Piece {
  claim result.keepsake() == keepsake and result.place == @nest.place_of(keepsake)
  claim result.catches_at <= keepsake.catches_at
  claim if @life() == 1 { result.catches_at == keepsake.catches_at }

  worn(keepsake, @memory, @life()).piece_in(@nest)
}

spec fn Phoenix.has_piece(self, piece: Piece) -> Bool {
  match piece.thing {
    :keepsake(keepsake) => @memory.is_tied_to(keepsake) and piece == @piece(keepsake)
    :lump => @nest.lumps.has(piece.place) and piece.catches_at == 2
  }
}

// Everything that holds a memory is in the nest, with the lumps that were laid, and nothing else
// is.
pub fn Phoenix.pieces(self) -> List<Piece> {
  claim every keepsake: Keepsake {
    result.any(piece => piece.keepsake() == keepsake) == @memory.is_tied_to(keepsake)
  }

  claim every place in @nest.lumps { result.has(lump_at(place)) }
  claim result.count(piece => piece.thing == :lump) == @nest.lumps.size
  claim every piece in result { @has_piece(piece) }
  claim result.all_distinct(piece => piece.place)

  proof lays_each_piece(self)
  laid_in(@nest, worn_in(@memory, @life())) + @nest.lumps.map(lump_at)
}

// The fire that lighting the nest would make.
pub fn Phoenix.forecast(self) -> Fire {
  // Whatever holds a memory either burns or is spared.
  claim every tie in @memory.ties {
    result.burned.any(piece => piece.keepsake() == tie.keepsake)
      or result.spared.any(piece => piece.keepsake() == tie.keepsake)
  }

  // So does each lump.
  claim result.lumps_burned() + result.spared.count(piece => piece.thing == :lump)
    == @nest.lumps.size

  // It's the fire of this very nest, with each keepsake as worn as it is.
  claim every piece in result.burned { @has_piece(piece) }
  claim every piece in result.spared { @has_piece(piece) }

  claim result == fire.burn(@pieces())
  claim are_different(result.survivors())

  blaze = fire.burn(@pieces())
  proof spares_no_keepsake_twice(self, blaze)
  blaze
}

// What the chick would remember, if the nest hatched the egg as it lies.
pub fn Phoenix.inheritance(self) -> Memory { @memory.carried_by(@forecast().survivors()) }

// What lighting the nest as it lies would do for an open wish.
pub fn Phoenix.prospect(self, wish: Wish) -> Prospect {
  spec steps = wish.lesson.steps()
  spec chick = @inheritance()
  claim (result == :no_hatching) == (@forecast().verdict() != :hatches)
  claim if result == :granted { steps.all(step => chick.knows(step)) }
  claim if result is :missing(gap) { steps.first_where(step => not chick.knows(step)) == gap }

  if @forecast().verdict() != :hatches { return :no_hatching }
  if @inheritance().attempt(wish.lesson).hesitates_at is some(gap) {
    :missing(gap)
  } else {
    :granted
  }
}

// The wishes that the nest says would be granted.
fn Phoenix.promised(self) -> List<Wish> {
  claim result.all_distinct(it => it)
  claim every wish: Wish {
    result.has(wish) == (@wishes().has(wish) and @prospect(wish) == :granted)
  }

  prove @wishes().all_distinct(it => it)
  @wishes().filter(wish => @prospect(wish) == :granted)
}
