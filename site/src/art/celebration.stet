// The party for the twelfth wish. Its fireworks are only for the first morning.
import ./guest_art { Visitor }

const colors: List<Literal> = ["#ff8fdc", "#f7c154", "#7fdcd2", "#ff8552"]

pub view Celebration(has_fireworks: Bool) {
  <g class="celebration">
    if has_fireworks {
      for at, (x, y) in [(200, 150), (560, 130), (700, 180), (330, 120)] key at {
        <g transform="translate({x} {y})">
          <g class="firework" stroke={colors[at]} style.animation-delay="{-at * 650}ms">
            for angle in 0..360 by 24 { <path transform="rotate({angle})" d="M18 0H34M44 0h8"/> }
          </g>
        </g>
      }
    }
    for at in 0..12 {
      <path class="string" d="M{at * 68 - 42} 396q34 22 68 0"/>
      <g class="lantern" transform="translate({at * 68 + 26} 418)" color={colors[at % colors.size]}>
        <path class="string" d="M0 -22V-12"/>
        <ellipse rx="12" ry="14" fill="currentColor"/>
        <ellipse rx="5" ry="12" fill="#fff6d6" opacity="0.7"/>
      </g>
    }
    <g transform="translate(565 394)"><Visitor guest={:magpie}/></g>
    <g transform="translate(735 300)"><Visitor guest={:moth}/></g>
    <g transform="translate(135 394) scale(-1 1)"><Visitor guest={:owl}/></g>
  </g>
}
