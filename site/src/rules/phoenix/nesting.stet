// The last night, on which the keeper arranges the nest.
part of phoenix

pub fn Phoenix.move(edit self, keepsake: Keepsake, to: Place) {
  claim @nest.place_of(keepsake) == to
  claim every other: Keepsake {
    other == keepsake
      or old @nest.place_of(other) == to
      or @nest.place_of(other) == old @nest.place_of(other)
  }

  claim identical(self, Phoenix { ..old self, nest: @nest }) and @jar() == old @jar()

  @nest.move(keepsake, to)
}

fn Phoenix.is_gap(self, place: Place) -> Bool {
  not @nest.lumps.has(place) and not @memory.ties.any(tie => @nest.place_of(tie.keepsake) == place)
}

// Why a lump can't be taken from the jar, if it can't.
pub fn Phoenix.lump_refusal(self) -> Refusal? {
  if not @is_last_night() { return :not_last_night }
  if @jar() == 0 { return :jar_is_empty }
  if @nest.lumps.size == most_lumps { :too_many_lumps } else { none }
}

// Takes a lump from the jar, and lays it in a gap.
pub fn Phoenix.lay_lump(edit self, place: Place) {
  spec is_free = not old @pieces().any(piece => piece.place == place)
  claim succeeds
    == (old @is_last_night() and old @jar() > 0 and old @nest.lumps.size < 3 and is_free)
  claim if fails { identical(self, old self) }
  claim if succeeds {
    @nest.lumps == old @nest.lumps + [place] and @jar() == old @jar() - 1
  }

  claim every keepsake: Keepsake { @nest.place_of(keepsake) == old @nest.place_of(keepsake) }
  claim identical(self, Phoenix { ..old self, nest: @nest })

  if @lump_refusal() is some(refusal) { fail refusal }
  if not @is_gap(place) { fail Refusal.not_a_gap }
  @nest.add_lump(place)
}

// Moves a lump, which changes places with any keepsake that was there.
pub fn Phoenix.move_lump(edit self, from: Place, to: Place) {
  claim succeeds == old @nest.lumps.has(from)
  claim if fails or old @nest.lumps.has(to) { identical(self, old self) }
  claim if succeeds and not old @nest.lumps.has(to) {
    @nest.lumps == old @nest.lumps.map(place => if place == from { to } else { place })
      and every keepsake: Keepsake {
        @nest.place_of(keepsake) == swapped(old @nest.place_of(keepsake), from, to)
      }
  }

  claim identical(self, Phoenix { ..old self, nest: @nest }) and @jar() == old @jar()

  if not @nest.lumps.has(from) { fail Refusal.no_lump_there }

  // Lumps are all alike, so swapping two would leave Undo a step that can't be seen.
  if not @nest.lumps.has(to) { @nest.swap(from, to) }
}

// Puts a lump back in the jar.
pub fn Phoenix.return_lump(edit self, from: Place) {
  claim succeeds == old @nest.lumps.has(from)
  claim if fails { identical(self, old self) } else { @jar() == old @jar() + 1 }
  claim every place: Place {
    @nest.lumps.has(place) == (old @nest.lumps.has(place) and place != from)
  }

  claim every keepsake: Keepsake { @nest.place_of(keepsake) == old @nest.place_of(keepsake) }
  claim identical(self, Phoenix { ..old self, nest: @nest })

  if not @nest.lumps.has(from) { fail Refusal.no_lump_there }
  @nest.remove_lump(from)
}

// Puts the nest back as it lay earlier in this last night. One from elsewhere may be refused.
pub fn Phoenix.restore(edit self, earlier: Nest) {
  spec has_enough = earlier.lumps.size <= old @jar() + old @nest.lumps.size
  spec are_in_gaps = every keepsake in old @memory.keepsakes() {
    not earlier.lumps.has(earlier.place_of(keepsake))
  }

  claim succeeds == (old @is_last_night() and has_enough and are_in_gaps)
  claim identical(self, if fails { old self } else { Phoenix { ..old self, nest: earlier } })

  if not @is_last_night() { fail Refusal.not_last_night }
  if earlier.lumps.size > @jar() + @nest.lumps.size { fail Refusal.jar_is_empty }
  if @memory.ties.any(tie => earlier.lumps.has(earlier.place_of(tie.keepsake))) {
    fail Refusal.not_a_gap
  }

  @nest = earlier
}

// Rebuilds the nest so that it hatches the egg and spares `treasure`, with every lump in the jar.
pub fn Phoenix.rebuild(edit self, treasure: Keepsake) {
  // So no bird is ever stuck on its last night, however it was raised.
  claim if @is_last_night() and @memory.is_tied_to(treasure) {
    @forecast().verdict() == :hatches and @forecast().spares(treasure)
  }

  claim identical(self, Phoenix { ..old self, nest: @nest })
  claim @nest.lumps.is_empty() and @jar() == old @jar() + old @nest.lumps.size

  @nest = rebuilt(treasure, worn_in(@memory, @life()))
  proof rebuild_always_works(self, treasure)
}
