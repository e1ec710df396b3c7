// The guests' open wishes. Choosing one marks its steps, and the keepsakes that hold them.
import ./art/frankincense_art { JarIcon }
import ./art/guest_art { GuestIcon }
import ./rules/lessons { Lesson }
import ./rules/memory { Memory }
import ./rules/wishes { Guest, Prospect, Wish }

// The steps to mark. There are none if the chosen wish has since been granted in another tab.
pub fn wished_steps(chosen: Wish?, open: [Wish]) -> List<Lesson> {
  if chosen is some(wish) and open.has(wish) { wish.lesson.steps() } else { [] }
}

pub fn progress_toward(wish: Wish, memory: Memory) -> Text {
  steps = wish.lesson.steps()
  known = steps.count(step => memory.knows(step))
  if known == steps.size { "Waits for a hatching" } else { "Knows {known} of {steps.size} steps" }
}

pub fn foretell(prospect: Prospect) -> Text {
  match prospect {
    :granted => "Would be granted"
    :missing(step) => "Would miss “{step.title}”"
    :no_hatching => "No hatching, so no promise"
  }
}

// The nest has a jar of its own, so only the roof gives `jar`.
pub view WishList(
  wishes: [Wish],
  jar: Int? = none,
  chosen: Wish?,
  status: fn(Wish) -> Text,
  is_promised: fn(Wish) -> Bool,
  on.choose: Wish?,
) {
  <section class="panel wishes" aria-label="Wishes">
    for guest in Guest.all {
      if wishes.first_where(it => it.guest == guest) is some(wish) {
        <button
          id="wish-{guest.name}"
          class="plain wish"
          class.promised={is_promised(wish)}
          aria-pressed={chosen == wish}
          on.click={on.choose(if chosen == wish { none } else { some(wish) })}
        >
          <GuestIcon guest={guest}/>
          <small class="who">"The {guest.name}'s wish"</small>
          <strong>{wish.lesson.title}</strong>
          <small class="state">{status(wish)}</small>
        </button>
      } else {
        <p id="wish-{guest.name}" class="wish content">
          <GuestIcon guest={guest}/>
          <small class="who">"The {guest.name}"</small>
          <strong>"Content"</strong>
          <small class="state">"All its wishes are granted"</small>
        </p>
      }
    }
    if jar is some(lumps) {
      <p class="jar" data-tip="Frankincense, for the nest">
        <JarIcon lumps={lumps}/>
        <small>
          {lumps.with_noun("lump", "lumps")}<span class="sr-only">" of frankincense"</span>
        </small>
      </p>
    }
  </section>
}
