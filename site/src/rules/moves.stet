// What the keeper can pick up on the last night, and what putting it down does.
import ./keepsakes { Keepsake }
import ./nest { Place }
import ./phoenix { Phoenix }

pub type Held = keepsake(Keepsake) | laid_lump(from: Place) | jar_lump
pub type Spot = place(Place) | jar

pub fn held_from(bird: Phoenix, spot: Spot) -> Held? {
  :place(place) = spot else return :jar_lump
  piece = try bird.forecast().piece_at(place)
  if piece.thing is :keepsake(keepsake) { :keepsake(keepsake) } else { :laid_lump(place) }
}

pub fn can_hold(bird: Phoenix, held: Held) -> Bool {
  match held {
    :keepsake(keepsake) => bird.memory.is_tied_to(keepsake)
    :laid_lump(from) => bird.nest.lumps.has(from)
    :jar_lump => bird.lump_refusal() is none
  }
}

pub fn put_down(edit bird: Phoenix, held: Held, spot: Spot) {
  // Wherever a thing is put, nothing changes but the nest, and no lump is made or lost.
  claim bird.memory == old bird.memory
    and bird.past == old bird.past
    and bird.visits == old bird.visits
    and bird.is_cut_short == old bird.is_cut_short
  claim bird.jar() + bird.nest.lumps.size == old bird.jar() + old bird.nest.lumps.size

  // What can be held can be put anywhere, except that a lump from the jar needs a gap.
  claim if can_hold(old bird, held) { succeeds or (held == :jar_lump and fails :not_a_gap) }

  match (held, spot) {
    (:keepsake(keepsake), :place(to)) => bird.move(keepsake, to)
    (:laid_lump(from), :place(to)) => bird.move_lump(from, to)
    (:laid_lump(from), :jar) => bird.return_lump(from)
    (:jar_lump, :place(to)) => bird.lay_lump(to)
    (:keepsake(_) | :jar_lump, :jar) => {}
  }
}
