// The choice that makes up a visit: which of the things present will hold the lesson.
import ./art/thing_art { ThingIcon }
import ./game
import ./fire_facts { FireFacts }
import ./rules/keepsakes { Keepsake }
import ./rules/lessons { Lesson }
import ./rules/names { Names }
import ./words { capitalized, lesson_titles }

// A thing's card is sure to have room for this many lessons. A longer list may have to scroll.
const lessons_that_fit = 2

pub view VisitForm(lesson: Lesson?, wished: [Lesson], on.visit: (Lesson, Keepsake)) {
  var picked: Keepsake? = none
  var names = copy game.bird.names

  live memory = game.bird.memory
  live is_new = lesson is some(it) and not @memory.knows(it)
  live obstacle = find_obstacle(lesson, @picked, @names)

  fn spend_visit() {
    if @obstacle is not none { return }
    (some(taught), some(keepsake)) = (lesson, @picked) else return
    if game.visit(taught, keepsake, @names) { on.visit((taught, keepsake)) }
  }

  <form id="visit" class="panel move" on.submit={spend_visit()}>
    <header>
      <h2>"Choose a thing to hold the memory"</h2>
      <small>"If it burns in the nest, so does the memory."</small>
    </header>
    <div class="things">
      for keepsake in game.bird.present() {
        <ThingCard
          keepsake={keepsake}
          is_picked={@picked == keepsake}
          is_wished={@memory.links_any(wished, keepsake)}
          on.pick={@picked = keepsake}
        />
      }
    </div>
    <div class="finish">
      if @is_new and lesson is some(it) and @memory.is_ready_for(it) {
        match it {
          :own_name => <NameField label="Name it" text={edit @names.bird}/>
          :your_name => <NameField label="You are" text={edit @names.keeper}/>
          :cat => <NameField label="The cat is" text={edit @names.cat}/>
          else => {}
        }
      }
      <p class="obstacle">{@obstacle else advice(lesson, @picked)}</p>
      <button class="primary" disabled={@obstacle is not none}>
        if lesson is none or @is_new { "Teach it" } else { "Practice it" }
      </button>
    </div>
  </form>
}

// Says what has to be done before the visit can be spent, if anything.
fn find_obstacle(chosen: Lesson?, picked: Keepsake?, names: Names) -> Text? {
  lesson = chosen else return "Choose a lesson on the map."
  if not game.bird.memory.is_ready_for(lesson) {
    return "“{lesson.title}” needs its earlier steps first."
  }

  // A name is only written in when its lesson is new.
  if not game.bird.memory.knows(lesson) and names.lacks_one_for(lesson) {
    return "Write in a name."
  }

  keepsake = picked else return "Choose one of the three things."
  if not game.bird.present().has(keepsake) { return "Choose one of the three things." }
  none
}

fn advice(chosen: Lesson?, picked: Keepsake?) -> Text {
  if chosen is some(lesson)
      and picked is some(keepsake)
      and game.bird.memory.links(lesson, keepsake) {
    "The {keepsake.title} holds this already, so the visit would add nothing."
  } else {
    "This takes one visit."
  }
}

view ThingCard(keepsake: Keepsake, is_picked: Bool, is_wished: Bool, on.pick) {
  live held = game.bird.memory.lessons_in(keepsake)
  live is_laden = @held.size > lessons_that_fit
  live holds =
    "Holds {if @is_laden { "{@held.size} memories: " } else { "" }}{lesson_titles(@held)}"

  <button
    type="button"
    class="plain thing"
    class.wished={is_wished}
    aria-pressed={is_picked}
    data-tip={if @is_laden { some(@holds) } else { none }}
    data-tip-side="top"
    on.click={on.pick()}
  >
    <ThingIcon thing={:keepsake(keepsake)}/>
    <span class="about">
      <strong>{capitalized(keepsake.title)}</strong>
      <FireFacts catches_at={game.bird.piece(keepsake).catches_at} heat={keepsake.heat}/>
    </span>
    if not @held.is_empty() { <small>{@holds}</small> }
  </button>
}

view NameField(label: Str, edit text: Text) {
  <label>{label}<input maxlength="16" autocomplete="off" value={edit @text}/></label>
}
