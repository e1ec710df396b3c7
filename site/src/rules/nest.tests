fn neighbors(place: Place) -> List<Int> {
  List.filled_by(place_count, other => other).filter(other => are_touching(place, other))
}

expect neighbors(0) == [1, 5, 6, 7, 17]
expect neighbors(3) == [2, 4, 11, 12, 13]
expect neighbors(6) == [0, 7, 17]
expect neighbors(17) == [0, 5, 6, 16]

test "touching goes both ways" {
  (a, b) = (each(0..place_count), each(0..place_count))
  expect are_touching(a, b) == are_touching(b, a)
}

test "a saved nest is refused if it has two lumps in one place, or four in all" {
  text = json.encode(Nest())
  expect json.try_decode<Nest>(text.replace("[]", "[1,2,3]")) is not none
  expect json.try_decode<Nest>(text.replace("[]", each("[1,1]", "[1,2,3,4]", "[18]"))) is none
}

test "a keepsake changes places with the one that it's moved onto" {
  var nest = Nest()
  nest.move(:cinnamon, 17)
  expect (nest.place_of(:cinnamon), nest.place_of(:bell), nest.place_of(:myrrh)) == (17, 0, 1)
}
