import ./saves { hop_on, save_of }

// A first life in which each step of the moon race is tied to the first thing that's present.
fn racer(seed: Int) -> Phoenix {
  var bird = Phoenix(seed)
  for lesson in Lesson.moon_race.steps() { bird.visit(lesson, bird.present()[0]) }
  bird
}

test "a visit is refused for a thing that's absent, a lesson that's too advanced or a 13th time" {
  var bird = Phoenix(1)
  expect bird.visit(:hop, bird.basket[3]) fails Refusal.not_present
  expect bird.visit(:flap, bird.present()[0]) fails Refusal.beginning_unknown
  expect bird.light(2) fails Refusal.not_last_night
  bird = racer(1)
  expect bird.visit(:hop, bird.basket[0]) fails Refusal.life_is_over
}

test "the two things that weren't chosen stay where they were" {
  var bird = Phoenix(1)
  before = bird.present()
  bird.visit(:hop, before[1])
  expect (bird.present()[0], bird.present()[2]) == (before[0], before[2])
  expect not bird.basket.has(before[1])
}

test "the chick remembers the moon race, but not how it begins" (seed: Int) {
  var bird = racer(seed)
  treasure = bird.memory.holders_of(:moon_race)[0]
  bird.rebuild(treasure)
  expect bird.light(seed) == :hatches
  expect bird.memory.is_fragment(:moon_race)
  expect bird.fires_survived(treasure) == 1
  expect bird.piece(treasure).catches_at == max(1, treasure.catches_at - 1)
  expect bird.past[0].kept() == bird.memory.lessons()
  expect (bird.past[0].kept() + bird.past[0].lost()).sorted_by(it => Int(it))
    == Lesson.moon_race.steps()
}

data Plan { choices: List<(u8, u8)>, moves: List<(Keepsake, Place)>, seed: Int }

fn live_a_life(edit bird: Phoenix, plan: Plan) {
  while not bird.is_last_night() {
    (lesson, thing) = plan.choices.get(bird.visits) else (0, 0)
    ready = Lesson.all.filter(it => bird.memory.is_ready_for(it))
    bird.visit(ready[Int(lesson) % ready.size], bird.present()[Int(thing) % things_present])
  }

  for (keepsake, place) in plan.moves { bird.move(keepsake, place) }
}

test "however it's raised, it's never stuck, and it can be saved and read back" (
  plans: List<Plan>,
) {
  var bird = Phoenix(0)
  for plan in plans {
    expect bird.memory.keepsakes().all(heirloom => bird.basket.has(heirloom))
    live_a_life(edit bird, plan)
    gathered = bird.memory.keepsakes()
    expect 12 <= gathered.size <= 14
    if bird.light(plan.seed) != :hatches {
      treasure = gathered[plan.seed.floor_mod(gathered.size)]
      bird.rebuild(treasure)
      expect bird.light(plan.seed) == :hatches
      expect bird.memory.is_tied_to(treasure)
    }

    expect json.try_decode<Phoenix>(json.encode(bird)) == bird
  }
}

test "night can't fall on a chick with nothing to burn, or when it's the last night already" {
  var bird = Phoenix(1)
  expect bird.let_night_fall() fails Refusal.too_few_keepsakes
  bird = racer(1)
  expect bird.let_night_fall() fails Refusal.life_is_over
}

test "with heirlooms enough a life can have no visits, and they wear as in any fire" {
  heirlooms = [Keepsake.myrrh, :cinnamon, :star_anise, :pine_cone, :candle, :orange]
  var bird = save_of([], past: [hop_on(heirlooms)]).bird()
  thing = bird.present()[0]
  bird.let_night_fall()
  expect bird.visit(:hop, thing) fails Refusal.life_is_over
  expect bird.let_night_fall() fails Refusal.life_is_over
  bird.rebuild(:myrrh)
  expect bird.light(0) == :hatches
  expect bird.past.map(life => life.visits) == [12, 0] and bird.piece(:myrrh).catches_at == 1
  expect json.try_decode<Phoenix>(json.encode(bird)) == bird
}
