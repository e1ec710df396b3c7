// The things that appear in the scene while a step is performed.
import ../rules/lessons { Lesson }
import ../rules/names { Names }
import ./bubbles { Speech }

// What's in the sky, behind the city.
pub view SkyProps(step: Lesson) {
  match step {
    :moon => <g transform="translate(650 140)"><g class="rising"><Moon/></g></g>
    :moon_race => <g transform="translate(0 150)"><g class="racing"><Moon/></g></g>
    :sunrise => <Sunburst/>
    else => {}
  }
}

// What's round the bird, and moves with it.
pub view BodyProps(step: Lesson) {
  match step {
    :juggle => <g transform="translate(10 -110)"><Embers count={3} radius={112}/></g>
    :fire_wheel => <g transform="translate(0 -90)">
      <circle class="wheel" r="128"/>
      <Embers count={14} radius={128}/>
    </g>
    :comet => <g class="comet">
      <circle cy="-70" r="150" fill="url(#halo)"/>
      <path d="M30 -150Q-160 -150 -560 -60Q-160 20 30 10A80 80 0 0 0 30 -150Z"/>
      <path d="M20 -120Q-120 -116 -380 -64Q-120 -14 20 -20Z"/>
    </g>
    else => {}
  }
}

// What comes from its beak, which is at the origin.
pub view BeakProps(step: Lesson, names: Names) {
  match step {
    :own_name => <Speech words="{names.bird}!"/>
    :your_name => <Speech words="{names.keeper}!"/>
    :cat => <Speech words="{names.cat}!"/>
    :moon => <Speech words="Moon!"/>
    :whistle => <Note/>
    :lullaby | :waltz => for note in 0..4 { <Note delay={note * 330}/> }
    :spark => for angle in -60..=60 by 20 {
      <g transform="rotate({angle})">
        <path class="spark" d="M0 0l6 -3l3 -7l3 7l6 3l-6 3l-3 7l-3 -7Z"/>
      </g>
    }
    :smoke_ring => for ring in 0..3 {
      <ellipse class="smoke" rx="7" ry="13" style.animation-delay="{ring * 420}ms"/>
    }
    :fetch => <ellipse class="date" rx="10" ry="6.5"/>
    else => {}
  }
}

pub view Cat(is_startled: Bool) {
  <g transform="translate(668 394)">
    <g class="cat" class.startled={is_startled}>
      <path class="cat-tail" d="M16 -4Q44 0 40 -22Q38 -32 45 -36"/>
      <path d="M-20 0Q-26 -26 -15 -42L-22 -52L-22 -74L-11 -65H1L11 -74L12 -52L8 -43Q28 -26 22 0Z"/>
      <path class="cat-eyes" d="M-15 -55h3M-1 -55h3"/>
    </g>
  </g>
}

view Moon() {
  <circle r="80" fill="url(#halo)"/>
  <circle r="32" fill="#fdf8e7"/>
  <path class="craters" d="M-11 -10h0M12 4h0M-5 15h0"/>
}

view Sunburst() {
  <rect class="daybreak" width="800" height="450"/>
  <g transform="translate(400 190)">
    <g class="sunburst">
      <g class="rays">
        for angle in 0..360 by 20 { <path transform="rotate({angle})" d="M0 0L700 -55V55Z"/> }
      </g>
      <circle r="260" fill="url(#halo)"/>
      <circle r="125" fill="#fffbe6"/>
    </g>
  </g>
}

view Note(delay: Int = 0) {
  <path
    class="note"
    style.animation-delay="{delay}ms"
    d="M14 -30Q16 -22 26 -20Q28 -14 25 -11Q24 -17 17 -17V0a8 6 0 1 1 -3 -5Z"
  />
}

view Embers(count: Int, radius: Int) {
  <g class="embers">
    for ember in 0..count {
      <g transform="rotate({ember * 360 / count}) translate(0 {-radius})">
        <path fill="#ff7a2f" d="M0 -11A11 11 0 0 1 0 11Q-18 10 -34 4Q-18 -10 0 -11Z"/>
        <circle r="6" fill="#ffe9a3"/>
      </g>
    }
  </g>
}
