// Where things lie in the nest. It has two rings of places round the egg, packed like a honeycomb.
import json { Json }
import ./keepsakes { Keepsake }

pub const inner_places = 6
pub const outer_places = 12
pub const place_count = inner_places + outer_places

// The most lumps of frankincense that one nest can take.
pub const most_lumps = 3

pub type Lumps = Int where 0 <= it <= most_lumps

// The inner ring comes first. Each ring is numbered clockwise from the top.
pub type Place = Int where 0 <= it < place_count

pub fn is_inner(place: Place) -> Bool { place < inner_places }

// A place's direction from the egg, as an hour on a clock.
pub fn hour_of(place: Place) -> Int {
  if is_inner(place) { place * 2 } else { place - inner_places }
}

pub fn are_touching(a: Place, b: Place) -> Bool {
  claim result == are_neighbors(cell_of(a), cell_of(b))

  gap = (hour_of(a) - hour_of(b)).abs()
  hours_apart = min(gap, 12 - gap)
  a != b and hours_apart <= if is_inner(a) and is_inner(b) { 2 } else { 1 }
}

// A place's cell in a honeycomb whose middle is the egg, in columns across and half cells down.
spec fn cell_of(place: Place) -> (Int, Int) {
  across = [0, 1, 1, 0, -1, -1] + [0, 1, 2, 2, 2, 1, 0, -1, -2, -2, -2, -1]
  down = [-2, -1, 1, 2, 1, -1] + [-4, -3, -2, 0, 2, 3, 4, 3, 2, 0, -2, -3]
  (across[place], down[place])
}

spec fn are_neighbors(a: (Int, Int), b: (Int, Int)) -> Bool {
  ((a.0 - b.0).abs(), (a.1 - b.1).abs()) is (0, 2) | (1, 1)
}

// Every keepsake has a place of its own, so that none can be left out of the fire. The place of one
// that holds no memory is a gap, unless `lumps` has a lump of frankincense there.
pub type Nest { places: List<Place>, pub readonly lumps: List<Place> = [] }
  claim @places.size == Keepsake.all.size
  // allow(slow-guard): The claim above limits it to 18 places.
  claim every i, a in @places {
    every j, b in @places { i == j or a != b }
  }
  claim @lumps.size <= most_lumps
  // allow(slow-guard): The claim above limits it to 3 lumps.
  claim every i, a in @lumps {
    every j, b in @lumps { i == j or a != b }
  }

pub Nest is Json

pub fn Nest.new() -> Nest { Nest { places: List.filled_by(place_count, place => place) } }

pub fn Nest.place_of(self, keepsake: Keepsake) -> Place { @places[Int(keepsake)] }

// Where something that lies at `place` ends up when `a` and `b` are swapped.
pub fn swapped(place: Place, a: Place, b: Place) -> Place {
  if place == a { b } else if place == b { a } else { place }
}

pub fn Nest.swap(edit self, a: Place, b: Place) {
  claim every keepsake: Keepsake {
    @place_of(keepsake) == swapped(old @place_of(keepsake), a, b)
  }

  claim @lumps == old @lumps.map(place => swapped(place, a, b))

  @places = @places.map(place => swapped(place, a, b))
  @lumps = @lumps.map(place => swapped(place, a, b))
}

// Moves a keepsake, which changes places with whatever was there.
pub fn Nest.move(edit self, keepsake: Keepsake, to: Place) {
  claim @place_of(keepsake) == to
  claim every other: Keepsake {
    if other != keepsake {
      @place_of(other)
        == if old @place_of(other) == to { old @place_of(keepsake) } else { old @place_of(other) }
    }
  }

  claim @lumps == old @lumps.map(place => swapped(place, old @place_of(keepsake), to))

  @swap(@place_of(keepsake), to)
}

pub fn Nest.add_lump(edit self, place: Place) {
  proved require @lumps.size < most_lumps and not @lumps.has(place)

  @lumps.push(place)
}

pub fn Nest.remove_lump(edit self, place: Place) {
  if @lumps.find(place) is some(at) { _ = @lumps.remove(at) }
}
