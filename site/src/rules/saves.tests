// Saved games for tests, with a chosen history. Each follows the rules of play, and a test can then
// spoil a field to make one that doesn't.
import json { Json }
import ./history { PastLife }
import ./keepsakes { Keepsake }
import ./lessons { Lesson }
import ./memory { Memory, Tie }
import ./names { Names }
import ./nest { Nest }
import ./phoenix { Phoenix }
import ./wishes { Wish }

// A lesson, and the thing that it's tied to.
pub type Taught = (Lesson, Keepsake)

// The fields of a Phoenix, with none of its rules.
pub data Save {
  memory: Memory = Memory {},
  visits: Int = 0,
  nest: Nest = Nest(),
  past: List<PastLife> = [],
  names: Names = Names { keeper: "Ada" },
  basket: List<Keepsake> = [],
  is_cut_short: Bool = false,
}

pub Save is Json

// `past` has what each earlier life passed on, as well as all that it inherited, and `taught` has
// this life's visits. The basket is in the order of `Keepsake.all`.
pub fn save_of(taught: [Taught], past: [List<Taught>] = []) -> Save {
  var save = Save {}
  for passed_on in past { save.live_a_life(passed_on) }
  save.spend_visits(taught)
  save
}

// A visit for each of `things`, which ties Hop to it.
pub fn hop_on(things: [Keepsake]) -> List<Taught> { things.map(thing => (Lesson.hop, thing)) }

// A past in which `heirloom` took one of `lessons` in each life, and nothing else was spared.
pub fn one_in_each_life(lessons: [Lesson], heirloom: Keepsake) -> List<List<Taught>> {
  lessons.map(lesson => List.filled(1, (lesson, heirloom)))
}

// The last night of a bird whose bell has taken one lesson in each of 23 lives, from before there
// were guests. Each of `grants` is another life since then, and has the wishes that its fire
// granted.
pub fn all_knowing(grants: [List<Wish>] = []) -> Save {
  past = one_in_each_life(Lesson.all + grants.map(_ => Lesson.hop), :bell)
  var save = save_of(hop_on(Keepsake.all[..12]), past: past)
  for at, granted in grants { save.past[Lesson.all.size + at].granted = granted }
  save
}

// This is none if the page would refuse the save.
pub fn Save.read(self) -> Phoenix? { json.try_decode<Phoenix>(json.encode(self)) }

pub fn Save.bird(self) -> Phoenix { @read() else panic("it was refused") }

// The life that hatches from this nest, once it has had `taught`. Its things lie where they did.
pub fn Save.next_life(self, taught: [Taught]) -> Save {
  var chick = @bird()
  expect chick.light(0) == :hatches
  var save = Save { memory: chick.memory, past: chick.past, names: @names, nest: @nest }
  save.spend_visits(taught)
  save
}

fn Save.spend_visits(edit self, taught: [Taught]) {
  for (lesson, keepsake) in taught { @tie(lesson, keepsake) }
  tied = @memory.keepsakes()
  things = tied + Keepsake.all.filter(it => not tied.has(it))[..14 - tied.size]
  @basket = Keepsake.all.filter(it => things.has(it) and not taught.any(pair => pair.1 == it))
}

fn Save.tie(edit self, lesson: Lesson, keepsake: Keepsake) {
  @memory.ties.push(Tie { lesson, keepsake, life: @past.size + 1 })
  @visits += 1
}

// The steps that lead up to `passed_on`, and any visits that are left, go on things that burn.
fn Save.live_a_life(edit self, passed_on: [Taught]) {
  spared = Keepsake.all.filter(it => @memory.is_tied_to(it) or passed_on.any(pair => pair.1 == it))
  fuel = Keepsake.all.filter(it => not spared.has(it))
  for (lesson, keepsake) in passed_on {
    for step in lesson.beginning() {
      if not @memory.knows(step) { @tie(step, fuel[@visits]) }
    }

    @tie(lesson, keepsake)
  }

  while @visits < 12 { @tie(passed_on[0].0, fuel[@visits]) }
  name: Text? = if @memory.knows(:own_name) { "Ember" } else { none }
  @past.push(PastLife { name, memory: @memory, spared })
  @memory = @memory.carried_by(spared)
  @visits = 0
}
