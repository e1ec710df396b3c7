// What the bird says and thinks. Each bubble starts from its beak, which is at the origin.
import icons { Icon }
import ../rules/lessons { Lesson }
import ./lesson_icons { icon_of }

pub view Speech(words: Str) {
  live width = 44 + 15 * words.char_count()

  <g class="speech">
    <path d="M10 -4L34 -26V-8Z"/>
    <rect x="26" y="-46" width={@width} height="44" rx="22"/>
    <text x={26 + @width / 2} y="-16">{words}</text>
  </g>
}

// The outline of a step that should come next, and isn't there.
pub view MissingThought(missing: Lesson) {
  <g class="thought">
    <circle cx="18" cy="-10" r="4"/>
    <circle cx="36" cy="-14" r="7"/>
    <rect x="50" y="-62" width="150" height="92" rx="40"/>
    <g class="gap">
      <circle cx="108" cy="-27" r="23"/>
      <Icon name={icon_of(missing)} x="95" y="-40" width="26" height="26"/>
      <text x="155" y="-13">"?"</text>
    </g>
    <text class="missing" x="125" y="15">{missing.title}</text>
  </g>
}
