// The saved games that several page tests begin from. rules/saves.tests builds others to order.
import ./rules/hours { inner, outer }
import ./rules/keepsakes { Keepsake }
import ./rules/lessons { Lesson }
import ./rules/nest { Place }
import ./rules/saves { Save, Taught, hop_on, save_of }
import ./rules/wishes { Wish }

// A memory, the thing that holds it, and where that lies in the nest.
pub type Laid = (Lesson, Keepsake, Place)

// A first life in which each of `laid` took a visit, with the earlier steps first.
pub fn first_life(laid: [Laid]) -> Save {
  taught = laid.map(((lesson, keepsake, _)) => (lesson, keepsake))
  var save = save_of(taught.sorted_by(((lesson, _)) => Int(lesson)))
  for (_, keepsake, place) in laid { save.nest.move(keepsake, place) }
  save
}

// A first life's nest, in which everything on the far side of the egg burns:
//
// - The inner ring gives 2 × (3 + 4 + 3 + 3) = 26 warmth, and the outer 2 + 2 + 3 + 2 = 9.
// - The bell gets 2 from the phoenix and 3 from the cinnamon, which is one short of catching.
// - The shell gets 2 + 3 in the same way, and the ribbon and the yarn get nothing.
pub const first_nest: List<Laid> = [
  (:your_name, :cinnamon, inner(2)),
  (:cat, :myrrh, inner(4)),
  (:flap, :candle, inner(6)),
  (:whistle, :orange, inner(8)),
  (:lullaby, :feather, outer(4)),
  (:spark, :mitten, outer(5)),
  (:peekaboo, :pine_cone, outer(6)),
  (:fetch, :lavender, outer(7)),
  (:own_name, :bell, inner(12)),
  (:hop, :shell, inner(10)),
  (:glide, :ribbon, outer(12)),
  (:loop_the_loop, :yarn, outer(11)),
]

// This lies as `first_nest` does, but what it spares has all of the magpie's first wish, the
// beginning of the moth's and the end of the owl's.
pub const wishful_nest: List<Laid> = [
  (:smoke_ring, :cinnamon, inner(2)),
  (:cat, :myrrh, inner(4)),
  (:flap, :candle, inner(6)),
  (:whistle, :orange, inner(8)),
  (:hop, :feather, outer(4)),
  (:glide, :mitten, outer(5)),
  (:peekaboo, :pine_cone, outer(6)),
  (:fetch, :lavender, outer(7)),
  (:own_name, :bell, inner(12)),
  (:your_name, :shell, inner(10)),
  (:lullaby, :ribbon, outer(12)),
  (:spark, :yarn, outer(11)),
]

// Ten visits, laid for a nest of 29 warmth. The things present are the star anise, the jay feather
// and the paper boat.
pub const ten_visits: List<Laid> = [
  (:own_name, :bell, inner(12)),
  (:smoke_ring, :cinnamon, inner(2)),
  (:cat, :myrrh, inner(4)),
  (:hop, :candle, inner(6)),
  (:whistle, :orange, inner(8)),
  (:your_name, :shell, inner(10)),
  (:lullaby, :ribbon, outer(12)),
  (:peekaboo, :pine_cone, outer(6)),
  (:fetch, :lavender, outer(10)),
  (:spark, :yarn, outer(11)),
]

// Night has fallen on `ten_visits`, and the lavender has been moved to give 31 warmth.
pub fn short_life() -> Save {
  var save = Save { ..first_life(ten_visits), is_cut_short: true }
  save.nest.move(:lavender, outer(7))
  save
}

// The chick that hatches from `short_life`. Its basket is stacked so that the first thing present
// is the cinnamon, and then each from the end, and its nest is laid for 25 warmth.
pub fn chick_of_short_life() -> Save {
  var save = short_life().next_life([])
  save.nest.move(:cinnamon, outer(4))
  save.nest.move(:orange, outer(5))
  save.basket = [
    :cinnamon, :bell, :shell, :ribbon, :yarn, :top, :spoon, :acorn, :button, :lavender, :pine_cone,
    :orange, :candle, :myrrh,
  ]

  save
}

// The last night of the life after `wishful_nest`, with one lump in the jar. Its nest is as before,
// but with the cinnamon at outer 3 and the orange at outer 8.
pub fn night_with_one_lump() -> Save {
  on_heirlooms: List<Taught> = [
    (:peekaboo, :bell), (:fetch, :shell), (:whistle, :ribbon), (:smoke_ring, :yarn),
  ]
  others = wishful_nest[..8].map(((_, keepsake, _)) => keepsake)
  var save = first_life(wishful_nest).next_life(on_heirlooms + hop_on(others))
  save.nest.move(:cinnamon, outer(3))
  save.nest.move(:orange, outer(8))
  save
}

// The last night of a life with 14 keepsakes and 4 lumps, in which the gaps are at outer 6 to 9.
pub fn rich_life() -> Save {
  var save = save_of(hop_on(Keepsake.all[..12]), past: [
    [(:own_name, :bell), (:your_name, :shell)],
    [(:spark, :bell), (:smoke_ring, :shell)],
    [(:whistle, :bell), (:lullaby, :shell)],
    [(:peekaboo, :bell), (:fetch, :shell)],
  ])

  for at, wish in [Wish.your_name, :smoke_ring, :lullaby, :fetch] { save.past[at].granted = [wish] }
  save
}
