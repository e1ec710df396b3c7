// What the bird says and thinks. Each bubble starts from its beak, which is at the origin.
import icons { Icon }
import ../rules/lessons { Lesson }
import ./lesson_icons { icon_of }

// Only the browser knows how wide a name is, so the bubble is HTML, which grows and wraps to fit.
pub view Speech(words: Str) {
  <g class="speech">
    <path d="M10 -4L34 -26V-8Z"/>
    <foreignObject x="26" y="-132" width="300" height="130">
      <div class="room"><div class="bubble"><span>{words}</span></div></div>
    </foreignObject>
  </g>
}

// The outline of a step that should come next, and isn't there.
pub view MissingThought(missing: Lesson) {
  <g class="thought">
    <circle cx="18" cy="-10" r="4"/>
    <circle cx="36" cy="-14" r="7"/>
    <rect x="50" y="-62" width="150" height="92" rx="40"/>
    <g class="gap">
      <circle cx="108" cy="-27" r="23"/>
      <Icon name={icon_of(missing)} x="95" y="-40" width="26" height="26"/>
      <text x="155" y="-13">"?"</text>
    </g>
    <text class="missing" x="125" y="15">{missing.title}</text>
  </g>
}
