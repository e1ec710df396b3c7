// Where things lie in the nest. It has two rings of places round the egg, packed like a honeycomb.
import json { Json }
import ./keepsakes { Keepsake }

pub const inner_places = 6
pub const outer_places = 12
pub const place_count = inner_places + outer_places

// The inner ring comes first. Each ring is numbered clockwise from the top.
pub type Place = Int where 0 <= it < place_count

pub fn is_inner(place: Place) -> Bool { place < inner_places }

// A place's direction from the egg, as an hour on a clock.
pub fn hour_of(place: Place) -> Int {
  if is_inner(place) { place * 2 } else { place - inner_places }
}

pub fn are_touching(a: Place, b: Place) -> Bool {
  claim result == are_neighbors(cell_of(a), cell_of(b))

  gap = (hour_of(a) - hour_of(b)).abs()
  hours_apart = min(gap, 12 - gap)
  a != b and hours_apart <= if is_inner(a) and is_inner(b) { 2 } else { 1 }
}

// A place's cell in a honeycomb whose middle is the egg, in columns across and half cells down.
spec fn cell_of(place: Place) -> (Int, Int) {
  across = [0, 1, 1, 0, -1, -1] + [0, 1, 2, 2, 2, 1, 0, -1, -2, -2, -2, -1]
  down = [-2, -1, 1, 2, 1, -1] + [-4, -3, -2, 0, 2, 3, 4, 3, 2, 0, -2, -3]
  (across[place], down[place])
}

spec fn are_neighbors(a: (Int, Int), b: (Int, Int)) -> Bool {
  ((a.0 - b.0).abs(), (a.1 - b.1).abs()) is (0, 2) | (1, 1)
}

// Every keepsake has a place of its own, so that none can be left out of the fire. The place of one
// that holds no memory is a gap.
pub type Nest { places: List<Place> }
  claim @places.size == Keepsake.all.size
  // allow(slow-guard): The claim above limits it to 18 places.
  claim every i, a in @places {
    every j, b in @places { i == j or a != b }
  }

pub Nest is Json

pub fn Nest.new() -> Nest { Nest { places: List.filled_by(place_count, place => place) } }

pub fn Nest.place_of(self, keepsake: Keepsake) -> Place { @places[Int(keepsake)] }

// Moves a keepsake, which changes places with whatever was there.
pub fn Nest.move(edit self, keepsake: Keepsake, to: Place) {
  claim @place_of(keepsake) == to
  claim every other: Keepsake {
    if other != keepsake {
      @place_of(other)
        == if old @place_of(other) == to { old @place_of(keepsake) } else { old @place_of(other) }
    }
  }

  if @places.find(to) is some(occupant) { @places[occupant] = @places[Int(keepsake)] }
  @places[Int(keepsake)] = to
}
