// The keeper's book of the lives that are over.
import icons { Icon }
import widgets/dialog
import ./art/bird { Bird }
import ./art/guest_art { GuestIcon }
import ./art/lesson_icons { icon_of }
import ./art/thing_art { ThingIcon }
import ./rules/history { PastLife }
import ./rules/lessons { Lesson, showpieces }
import ./rules/lifespan { visits_in_a_life }
import ./rules/phoenix { Phoenix }
import ./words { capitalized, lesson_titles }

pub view Chronicle(bird: Phoenix, on.close, on.start_over) {
  <dialog.Dialog class="book" aria-label="Chronicle" on.close={on.close()}>
    <h2 tabindex="-1" autofocus>"Chronicle"</h2>
    <ul class="feats">
      for lesson in showpieces { <Feat lesson={lesson} life={bird.first_knew(lesson)}/> }
    </ul>
    if bird.past.is_empty() {
      <p class="muted">"This is its first life. Each one is written here after its fire."</p>
    }
    for at, life in reverse bird.past key at { <Entry number={at + 1} life={life}/> }
    <footer>
      <button class="ghost" on.click={on.start_over()}>"Start over with a new egg"</button>
      <button on.click={on.close()}>"Close"</button>
    </footer>
  </dialog.Dialog>
}

view Feat(lesson: Lesson, life: Int?) {
  <li class.done={life is not none}>
    <Icon name={icon_of(lesson)}/>
    <strong>{lesson.title}</strong>
    <small>
      if life is some(number) {
        "Learned in life {number}"
      } else {
        "Takes {lesson.steps().size} steps"
      }
    </small>
  </li>
}

view Entry(number: Int, life: PastLife) {
  <article class="entry">
    <svg class="portrait" viewBox="-250 -225 340 290" aria-hidden="true">
      <Bird age={8} life={number}/>
    </svg>
    <div>
      <h3>"Life {number}: {life.name else "nameless"}"</h3>
      if life.visits < visits_in_a_life {
        <p class="short">
          "Night fell early. This life had {life.visits.with_noun("visit", "visits")}."
        </p>
      }
      <ul class="heirlooms">
        for keepsake in life.spared {
          <li>
            <ThingIcon thing={:keepsake(keepsake)}/>
            <span>
              "{capitalized(keepsake.title)} kept {lesson_titles(life.memory.lessons_in(keepsake))}"
            </span>
          </li>
        }
      </ul>
      <p class="lost">
        if life.lost().is_empty() {
          "The fire took no memory."
        } else {
          "The fire took {lesson_titles(life.lost())}."
        }
      </p>
      <ul class="granted">
        for wish in life.granted {
          <li>
            <GuestIcon guest={wish.guest}/>
            <span>"This fire granted the {wish.guest.name}'s wish for “{wish.lesson.title}”."</span>
          </li>
        }
      </ul>
    </div>
  </article>
}
