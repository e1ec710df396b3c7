import ./hours { inner, outer }

fn neighbors(place: Place) -> List<Int> {
  List.filled_by(place_count, other => other).filter(other => are_touching(place, other))
}

expect neighbors(inner(12)) == [inner(2), inner(10), outer(12), outer(1), outer(11)]
expect neighbors(inner(6)) == [inner(4), inner(8), outer(5), outer(6), outer(7)]
expect neighbors(outer(12)) == [inner(12), outer(1), outer(11)]
expect neighbors(outer(11)) == [inner(12), inner(10), outer(12), outer(10)]

test "touching goes both ways" {
  (a, b) = (each(0..place_count), each(0..place_count))
  expect are_touching(a, b) == are_touching(b, a)
}

test "a saved nest is refused if it has two lumps in one place, or four in all" {
  text = json.encode(Nest())
  expect json.try_decode<Nest>(text.replace("[]", "[1,2,3]")) is not none
  expect json.try_decode<Nest>(text.replace("[]", each("[1,1]", "[1,2,3,4]", "[18]"))) is none
}

test "a keepsake changes places with the one that it's moved onto" {
  var nest = Nest()
  nest.move(:cinnamon, outer(11))
  expect (nest.place_of(:cinnamon), nest.place_of(:bell), nest.place_of(:myrrh))
    == (outer(11), inner(12), inner(2))
}
