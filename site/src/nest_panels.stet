// The panels beside the nest, which say what its fire would do.
import ./art/thing_art { ThingIcon }
import ./fire_facts { FireFacts }
import ./rules/fire { heat_at, lump_catches_at, lump_heat, phoenix_flame, warmth_to_hatch }
import ./rules/keepsakes { Keepsake }
import ./rules/nest { most_lumps }
import ./rules/phoenix { Phoenix }
import ./words { lesson_titles }

// The gauge has room past its mark, to show how much warmth there is to spare.
const gauge_top = 50

pub view WarmthGauge(warmth: Int) {
  <div class="gauge" class.enough={warmth >= warmth_to_hatch}>
    <h2>"Warmth for the egg: {warmth} of {warmth_to_hatch}"</h2>
    <div class="track" aria-hidden="true">
      <div class="level" style.width="{min(warmth, gauge_top) * 100 / gauge_top}%"></div>
      <div class="mark" style.left="{warmth_to_hatch * 100 / gauge_top}%"></div>
    </div>
  </div>
}

pub fn outlook(bird: Phoenix) -> Text {
  kept = bird.inheritance().lessons().size
  known = bird.memory.lessons().size
  match bird.forecast().verdict() {
    :too_cool => "Too cool to hatch. Let more burn, or move hotter things beside the egg."
    :too_fierce if not bird.forecast().spared.is_empty() => "This would spare nothing but frankincense, and the phoenix won't light it. Keep a keepsake out of the heat."
    :too_fierce =>
      "This would spare nothing, and the phoenix won't light it. Keep something out of the heat."
    :hatches => "The egg will hatch, and the chick will keep {kept} of its {known.with_noun("memory", "memories")}."
  }
}

pub view KeepsakeCard(bird: Phoenix, keepsake: Keepsake, on.rebuild) {
  live piece = bird.piece(keepsake)
  live fire = bird.forecast()
  live fate = if @fire.spares(keepsake) { "it's spared" } else { "it burns" }

  <article class="keepsake-card">
    <ThingIcon thing={:keepsake(keepsake)}/>
    <div>
      <h3>"The {keepsake.title}"</h3>
      <FireFacts catches_at={@piece.catches_at} heat={keepsake.heat}/>
    </div>
    <p>
      "It holds {lesson_titles(bird.memory.lessons_in(keepsake))}. "
      "Here it gets {heat_at(@piece.place, @fire.burned)} heat, so {@fate}."
    </p>
    <button class="small" on.click={on.rebuild()}>"Rebuild the nest to save this"</button>
  </article>
}

pub view LumpCard(is_laid: Bool) {
  <article class="keepsake-card">
    <ThingIcon thing={:lump}/>
    <div>
      <h3>"A lump of frankincense"</h3>
      <FireFacts catches_at={lump_catches_at} heat={lump_heat}/>
    </div>
    <p>
      "It holds no memory, and is used up only if it burns and the egg hatches. "
      if is_laid {
        "Choose a place for it, or the jar to put it back."
      } else {
        "Choose a gap for it."
      }
    </p>
  </article>
}

pub view FireRules(has_lumps: Bool) {
  <ul class="fire-rules">
    <li>"Drag a keepsake to move it, or choose it and then a place."</li>
    <li>
      "The phoenix gives {phoenix_flame} heat to the inner ring. Whatever burns gives its own heat to all that it touches."
    </li>
    <li><b>"4/6"</b>" means that a thing gets 4 heat and catches at 6."</li>
    <li>"All that burns warms the egg, and the inner ring counts double."</li>
    if has_lumps {
      <li>
        "Up to {most_lumps} lumps from the jar can go in gaps. Each catches at {lump_catches_at} and gives {lump_heat} heat."
      </li>
    }
  </ul>
}
