import ./hours { inner, outer }
import ./nest { Place }
import ./phoenix { Phoenix }
import ./saves { Save, all_knowing, save_of }

// In its third life, the bell and the shell are heirlooms, and it has had three visits.
fn sound_save() -> Save {
  past: List<List<(Lesson, Keepsake)>> = [[(:hop, :bell), (:your_name, :shell)], [(:glide, :bell)]]
  save_of([(:flap, :bell), (:spark, :top), (:smoke_ring, :myrrh)], past: past)
}

fn with_lump(take save: Save, place: Place) -> Save {
  if save.nest.lumps.is_empty() { save.nest.add_lump(place) }
  save
}

type Flaw =
  | visits_without_ties
  | more_ties_than_visits
  | basket_of_bells
  | twins_in_the_basket
  | basket_too_small
  | heirloom_not_in_basket
  | used_thing_still_in_basket
  | one_thing_tied_twice
  | tie_from_a_later_life
  | new_tie_dated_earlier
  | heirloom_made_new
  | taught_before_its_beginning
  | memory_that_burned
  | spared_memory_missing
  | memory_from_before_its_first_life
  | past_forgotten
  | short_past_life
  | past_lesson_without_beginning
  | past_life_of_fifteen_things
  | nothing_spared
  | spared_twice
  | spared_what_it_never_had
  | name_that_it_never_knew
  | no_name_though_it_knew_one
  | lump_burned_but_never_given
  | lump_laid_but_never_given
  | lump_laid_and_burned
  | lump_laid_too_early
  | lump_on_a_keepsake
  | night_with_too_few_keepsakes
  | night_with_no_keepsakes
  | cut_short_after_twelve_visits
  | past_life_said_to_be_short

fn spoiled(flaw: Flaw) -> Save {
  var save = sound_save()

  // The three ties before this were inherited.
  new = 3
  match flaw {
    :visits_without_ties => save = Save { visits: 12, basket: [:cinnamon, :myrrh] }
    :more_ties_than_visits => save.memory.ties.push(Tie { lesson: :hop, keepsake: :acorn, life: 3 })
    :basket_of_bells => save = Save { basket: List.filled(14, Keepsake.bell) }
    :twins_in_the_basket => save.basket[0] = save.basket[1]
    :basket_too_small => _ = save.basket.remove(0)
    :heirloom_not_in_basket => save.basket[save.basket.size - 1] = :button
    :used_thing_still_in_basket => save.basket[0] = :top
    :one_thing_tied_twice => save.memory.ties[new + 2].keepsake = :top
    :tie_from_a_later_life => save.memory.ties[new].life = 4
    :new_tie_dated_earlier => save.memory.ties[new + 1].life = 2
    :heirloom_made_new => save.memory.ties[0].life = 3
    :taught_before_its_beginning => save.memory.ties.swap(new + 1, new + 2)
    :memory_that_burned => save.past[1].spared = [:bell]
    :spared_memory_missing => _ = save.memory.ties.remove(2)
    :memory_from_before_its_first_life => {
      save = save_of([])
      save.memory.ties.push(Tie { lesson: :hop, keepsake: :cinnamon, life: 1 })
    }
    :past_forgotten => _ = save.past.remove(0)
    :short_past_life => _ = save.past[0].memory.ties.pop()
    :past_lesson_without_beginning => save.past[0].memory.ties[11].lesson = :comet
    :past_life_of_fifteen_things => {
      // Three heirlooms go unused in the second life, where the basket has room for only two.
      save = save_of([], past: [
        [(:hop, :bell), (:spark, :shell), (:whistle, :button)],
        [(:hop, :acorn)],
      ])
    }
    :nothing_spared => {
      save = save_of([], past: [[(:hop, :bell)]])
      save.past[0].spared = []
      save.memory.ties = []
    }
    :spared_twice => save.past[0].spared.push(:bell)
    :spared_what_it_never_had => save.past[0].spared.push(:button)
    :name_that_it_never_knew => save.past[1].name = "Ember"
    :no_name_though_it_knew_one => save.past[0].name = none
    :lump_burned_but_never_given => save.past[1].lumps_burned = 1
    :lump_laid_but_never_given => save = with_lump(all_knowing(), outer(7))
    :lump_laid_and_burned => {
      save = with_lump(all_knowing(grants: [[:your_name], []]), outer(7))
      save.past[24].lumps_burned = 1
    }
    :lump_laid_too_early => {
      save.past[1].granted = [:your_name]
      expect save.read() is not none
      save = with_lump(save, inner(12))
    }
    :lump_on_a_keepsake => save = with_lump(all_knowing(grants: [[:your_name]]), inner(12))
    :night_with_too_few_keepsakes => save.is_cut_short = true
    :night_with_no_keepsakes => save = Save { ..save_of([]), is_cut_short: true }
    :cut_short_after_twelve_visits => save = Save { ..all_knowing(), is_cut_short: true }
    :past_life_said_to_be_short => save.past[1].visits = 11
  }

  save
}

test "a saved game that breaks any one rule of play is refused" {
  expect sound_save().read() is not none
  expect with_lump(all_knowing(grants: [[:your_name]]), outer(7)).read() is not none
  expect spoiled(each(Flaw.all)).read() is none
}

// The page saved this before it checked any history.
const earlier_save: [u8] = embed "../golden/third_life.json"

test "a game that the first version saved is still read, with nothing lost" {
  text = earlier_save.utf8_lossy().trim()
  bird = json.try_decode<Phoenix>(text) else panic("it was refused")
  expect (bird.life(), bird.visits) == (3, 4)
  expect bird.wishes() == [:your_name, :smoke_ring, :lullaby] and bird.jar() == 0

  // It's written back with the fields that have been added since, and those have their defaults.
  var written = json.encode(bird)
  for added in [
    `,"granted":[],"lumps_burned":0,"visits":12`,
    `,"lumps":[]`,
    `,"is_cut_short":false`,
  ] {
    written = written.replace(added, "")
  }

  expect written == text
}
