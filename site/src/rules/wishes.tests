import ./saves { all_knowing }

test "each guest asks for its four wishes in order, whatever the others have been granted" {
  (guest, wanted) = each(
    (Guest.magpie, ["Your name", "Fetch", "Hide and seek", "Tag"]),
    (Guest.moth, ["Smoke ring", "Juggle embers", "Fire wheel", "The comet"]),
    (Guest.owl, ["Lullaby", "The moon", "Waltz", "Call up the sun"]),
  )

  var granted = List<Wish>()
  while open_wishes(granted).first_where(wish => wish.guest == guest) is some(wish) {
    expect open_wishes(granted).map(open => open.guest) == [:magpie, :moth, :owl]
    granted.push(wish)
  }

  expect granted.map(wish => wish.lesson.title) == wanted
}

test "a chick that knows everything grants one wish for each guest, so twelve take four fires" {
  var bird = all_knowing().bird()
  rounds: List<List<Wish>> = [
    [:your_name, :smoke_ring, :lullaby],
    [:fetch, :juggle, :moon],
    [:hide_and_seek, :fire_wheel, :waltz],
    [:tag, :comet, :sunrise],
    [],
  ]

  for seed, round in rounds {
    expect bird.wishes() == round
    while not bird.is_last_night() { bird.visit(:hop, bird.present()[0]) }
    bird.rebuild(:bell)
    expect bird.light(seed) == :hatches
    expect bird.past.last()?.granted == round
    expect bird.jar() == min(3 * (seed + 1), 12)
    expect bird.is_celebrated() == round.has(:sunrise)
  }
}
