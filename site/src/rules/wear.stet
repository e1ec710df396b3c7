// How worn each keepsake is, and the piece that it makes in a nest.
import ./fire { Piece }
import ./keepsakes { Heat, Keepsake }
import ./memory { LifeNumber, Memory }
import ./nest { Nest }

// A keepsake, as worn as it is.
pub data Worn { keepsake: Keepsake, catches_at: Heat }

pub fn worn(keepsake: Keepsake, memory: Memory, life: LifeNumber) -> Worn {
  Worn { keepsake, catches_at: keepsake.catches_after(memory.fires_survived(keepsake, life)) }
}

// Each keepsake that holds a memory.
pub fn worn_in(memory: Memory, life: LifeNumber) -> List<Worn> {
  claim keepsakes_of(result) == memory.keepsakes()

  memory.keepsakes().map(keepsake => worn(keepsake, memory, life))
}

pub fn keepsakes_of(things: [Worn]) -> List<Keepsake> { things.map(it => it.keepsake) }

pub fn Worn.piece_in(self, nest: Nest) -> Piece {
  Piece { thing: :keepsake(@keepsake), place: nest.place_of(@keepsake), catches_at: @catches_at }
}

pub fn laid_in(nest: Nest, things: [Worn]) -> List<Piece> { things.map(it => it.piece_in(nest)) }
