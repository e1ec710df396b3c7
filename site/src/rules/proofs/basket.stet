// Why a basket has every heirloom.
part of basket

proof fn heirlooms_make_the_cut(things: [Keepsake], inherited: Memory) {
  require is_permutation(things, Keepsake.all), inherited.keepsakes().size <= basket_size
  require every later in 0..things.size {
    every at in 0..later {
      inherited.is_tied_to(things[at]) or not inherited.is_tied_to(things[later])
    }
  }

  claim things[..basket_size].all_distinct(it => it)
  claim every tie in inherited.ties { things[..basket_size].has(tie.keepsake) }

  permutation_distinct(things, Keepsake.all, it => it)

  // If an heirloom were past the cut, all before it would be heirlooms too, which is too many.
  prove every at in basket_size..things.size { not inherited.is_tied_to(things[at]) } by {
    if inherited.is_tied_to(things[at]) {
      pigeonhole(things[..=at], it => it, inherited.keepsakes())
    }
  }
}
