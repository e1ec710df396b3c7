// How a fire spreads through a nest, and how much it warms the egg.
import ./keepsakes { Heat, Keepsake }
import ./nest { Place, are_touching, is_inner }

part proofs/fire

// The heat that the phoenix's own flame gives to each place beside the egg.
pub const phoenix_flame = 2

pub const warmth_to_hatch = 30

// What can lie in the nest. A lump of frankincense never wears, and holds no memory.
pub type Thing = keepsake(Keepsake) | lump

pub const lump_catches_at = 2
pub const lump_heat = 5

// A thing as it lies in the nest.
pub data Piece { thing: Thing, place: Place, catches_at: Heat }

// `burned` is in the order that they caught.
pub data Fire { burned: List<Piece>, spared: List<Piece> }

// A nest that would hatch the egg but spare no keepsake is too fierce.
pub type Verdict = too_cool | too_fierce | hatches

pub fn lump_at(place: Place) -> Piece { Piece { thing: :lump, place, catches_at: lump_catches_at } }

pub fn Piece.keepsake(self) -> Keepsake? {
  if @thing is :keepsake(keepsake) { keepsake } else { none }
}

pub fn Piece.heat(self) -> Heat {
  match @thing {
    :keepsake(keepsake) => keepsake.heat
    :lump => lump_heat
  }
}

// What a piece gives the egg if it burns.
pub fn Piece.warmth(self) -> Int {
  @heat() * if is_inner(@place) { 2 } else { 1 }
}

pub fn heat_at(place: Place, burning: [Piece]) -> Int {
  from_phoenix = if is_inner(place) { phoenix_flame } else { 0 }
  from_phoenix
    + burning.sum(piece => if are_touching(place, piece.place) { Int(piece.heat()) } else { 0 })
}

fn Piece.catches_from(self, burning: [Piece]) -> Bool { heat_at(@place, burning) >= @catches_at }

pub fn burn(pieces: [Piece]) -> Fire {
  claim is_permutation(result.burned + result.spared, pieces)

  // Nothing burns until enough heat reaches it from what's already alight.
  claim every at, piece in result.burned {
    heat_at(piece.place, result.burned[..at]) >= piece.catches_at
  }

  // Nothing that enough heat reaches is spared.
  claim every piece in result.spared { heat_at(piece.place, result.burned) < piece.catches_at }

  // So no piece is both.
  claim every piece in result.spared { not result.burned.has(piece) }

  var burned = List<Piece>(), spared: List<Piece> = pieces
  loop {
    // Heat only builds, so what has caught stays hot enough.
    invariant every piece in burned { heat_at(piece.place, burned) >= piece.catches_at }

    next = spared.find_where(piece => piece.catches_from(burned)) else break
    burned.push(spared.remove(next))
  }

  Fire { burned, spared }
}

spec fn is_same_thing(a: Piece, b: Piece) -> Bool { a.thing == b.thing and a.place == b.place }

spec fn is_among(few: [Piece], many: [Piece]) -> Bool {
  every piece in few {
    any other in many { is_same_thing(piece, other) }
  }
}

// Wear can't make a fire cooler: all that burned still does, and the egg gets no less.
pub proof fn wear_never_cools(pieces: [Piece], worn: [Piece]) {
  require pieces.all_distinct(piece => piece.place), worn.size == pieces.size
  require every at, piece in pieces {
    is_same_thing(piece, worn[at]) and worn[at].catches_at <= piece.catches_at
  }

  claim is_among(burn(pieces).burned, burn(worn).burned)
  claim burn(worn).warmth() >= burn(pieces).warmth()

  blaze = burn(pieces)
  catches_too(blaze.burned, worn)
  adds_up_to_no_more(blaze.burned, burn(worn).burned, piece => piece.warmth())
}

pub fn Fire.warmth(self) -> Int { @burned.sum(piece => piece.warmth()) }

pub fn Fire.survivors(self) -> List<Keepsake> {
  claim every keepsake: Keepsake {
    result.has(keepsake) == @spared.any(piece => piece.keepsake() == keepsake)
  }

  @spared.filter_map(piece => piece.keepsake())
}

// Leaving out the lumps leaves the keepsakes as different as they were.
pub proof fn spares_each_once(spared: [Piece]) {
  require every at in 0..spared.size {
    every earlier in 0..at {
      spared[at].thing == :lump or spared[earlier].thing != spared[at].thing
    }
  }

  claim spared.filter_map(piece => piece.keepsake()).all_distinct(it => it)

  if spared.size > 0 { spares_each_once(spared[..spared.size - 1]) }
}

pub fn Fire.lumps_burned(self) -> Int { @burned.count(piece => piece.thing == :lump) }

pub fn Fire.spares(self, keepsake: Keepsake) -> Bool { @survivors().has(keepsake) }

pub fn Fire.piece_at(self, place: Place) -> Piece? {
  claim match result {
    some(piece) => piece.place == place and (@burned.has(piece) or @spared.has(piece))
    none => every piece in @burned + @spared { piece.place != place }
  }

  (@burned + @spared).first_where(piece => piece.place == place)
}

pub fn Fire.verdict(self) -> Verdict {
  if @warmth() < warmth_to_hatch {
    :too_cool
  } else if @survivors().is_empty() {
    :too_fierce
  } else {
    :hatches
  }
}
