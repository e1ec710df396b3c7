// The title, and how far the phoenix is through its life.
import ./rules/lifespan { visits_in_a_life }
import ./rules/phoenix { Phoenix }

pub view Masthead(bird: Phoenix, children: view()) {
  live when = if bird.is_last_night() {
    "The last night"
  } else {
    "Visit {bird.visits + 1} of {visits_in_a_life}"
  }

  <header id="masthead" class="masthead">
    <h1 id="title" tabindex="-1">"What the Phoenix Keeps"</h1>
    <div class="lifetime">
      <p><strong>{bird.name() else "Nameless"}</strong>" · Life {bird.life()} · {@when}"</p>
      <span class="beads" aria-hidden="true">
        for visit in 0..visits_in_a_life {
          <span
            class.spent={visit < bird.visits}
            class.now={visit == bird.age()}
            class.given-up={bird.visits <= visit < bird.age()}
          ></span>
        }
      </span>
    </div>
    <div class="tools">children()</div>
  </header>
}
