// A simple keeper plays whole games, to show that the sun can be reached and takes several lives.
import random
import ./fire { warmth_to_hatch }
import ./keepsakes { Keepsake }
import ./lessons { Lesson }
import ./nest { place_count }
import ./phoenix { Phoenix }

// Teaches the first new lesson that it can, and ties that to an heirloom if one is present.
fn spend_visit(edit bird: Phoenix) {
  ready = Lesson.all.filter(lesson => bird.memory.is_ready_for(lesson))
  lesson = ready.first_where(it => not bird.memory.knows(it)) else Lesson.sunrise
  keepsake = bird.present().max_by(it => bird.memory.lessons_in(it).size) else return
  bird.visit(lesson, keepsake)
}

fn worth(bird: Phoenix) -> Int {
  shortfall = max(0, warmth_to_hatch - bird.forecast().warmth())
  bird.inheritance().lessons().size - 100 * shortfall
}

// Tries moves at random, and keeps each one that's no worse.
fn build_nest(edit bird: Phoenix, edit rng: random.Rng) {
  gathered = bird.memory.keepsakes()
  bird.rebuild(gathered[0])
  for _ in 0..600 {
    var tried = bird
    tried.move(gathered[rng.below(gathered.size)], rng.below(place_count))
    if worth(tried) >= worth(bird) { bird = tried }
  }
}

fn lives_to_sunrise(seed: Int, most: Int) -> Int? {
  var bird = Phoenix(seed), rng = random.new(seed)
  while bird.life() <= most {
    while not bird.is_last_night() { spend_visit(edit bird) }
    if bird.memory.attempt(:sunrise).hesitates_at is none { return bird.life() }
    build_nest(edit bird, edit rng)
    if bird.light(rng.below(1000)) != :hatches { return none }
  }

  none
}

test "a careful keeper calls up the sun in three to six lives" {
  lives = lives_to_sunrise(each(0..20), most: 6)
  expect lives is some(3..=6)
}
