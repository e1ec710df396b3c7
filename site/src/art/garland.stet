// The line across the roof, where each keepsake hangs with a tag for every memory that it holds.
import icons { Icon }
import ../rules/keepsakes { Keepsake }
import ../rules/lessons { Lesson }
import ../rules/memory { Memory }
import ./keepsake_art { KeepsakeArt }
import ./lesson_icons { icon_of }

// The keepsakes in the order that they were first tied, so that a new one never shifts the rest.
fn in_hanging_order(memory: Memory) -> List<Keepsake> {
  memory.keepsakes()
    .sorted_by(keepsake => memory.ties.find_where(tie => tie.keepsake == keepsake) else 0)
}

// The height of the line, which is the curve that's drawn below.
fn sag_at(x: F64) -> F64 {
  along = (x - 60.0) / 740.0
  6.0 + 72.0 * along * (1.0 - along)
}

pub view Garland(memory: Memory, wished: [Lesson]) {
  <path class="line" d="M60 6Q430 42 800 6"/>
  for at, keepsake in in_hanging_order(memory) key keepsake {
    x = 172.0 + 46.0 * F64(at)
    held = memory.lessons_in(keepsake)
    <g transform="translate({x} {sag_at(x)})">
      <g class="hanging" data-keepsake={keepsake.name} style.animation-delay="0s, {-at * 900}ms">
        <path class="line" d="M0 0V54"/>
        if memory.links_any(wished, keepsake) { <circle class="wished" cy="26" r="21"/> }
        <g transform="translate(0 26) scale(0.58)"><KeepsakeArt keepsake={keepsake}/></g>
        for row, lesson in held key lesson {
          <g
            class="tag"
            data-lesson={lesson.name}
            transform="translate({if held.size > 1 { row % 2 * 20 - 10 } else { 0 }} {56 + row / 2 * 20})"
          >
            <circle r="9.5"/>
            <Icon name={icon_of(lesson)} x="-6" y="-6" width="12" height="12"/>
          </g>
        }
      </g>
    </g>
  }
}
