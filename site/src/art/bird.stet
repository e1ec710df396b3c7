// The phoenix itself, which faces right and stands on the origin.
import ../rules/lifespan { Age }

// It's fully grown at this age, and then starts to turn gray.
const prime = 8

const plumages = 4

// What its head and wings are doing.
pub type Gesture = still | calling | gazing | flapping | soaring | hiding | puzzled

fn between(young: F64, grown: F64, growth: F64) -> F64 { young + (grown - young) * growth }

// The bird's proportions at some age. `growth` goes from 0 for a chick to 1.
data Build { growth: F64, size: F64, head_x: F64, head_y: F64, head_size: F64 }

fn build_at(age: Age) -> Build {
  growth = F64(min(age, prime)) / F64(prime)
  Build {
    growth,
    size: between(0.9, 1.1, growth),
    head_x: between(10.0, 27.0, growth),
    head_y: between(-88.0, -132.0, growth),
    head_size: between(1.4, 0.95, growth),
  }
}

// Where the tip of its beak is.
pub fn beak_of(age: Age) -> (F64, F64) {
  build = build_at(age)
  ((build.head_x + 37.0 * build.head_size) * build.size, (build.head_y + 4.0) * build.size)
}

pub view Bird(age: Age, life: Int, gesture: Gesture = :still) {
  Build { growth, size, head_x, head_y, head_size } = build_at(age)

  <g
    class="bird {gesture.name} plumage-{(life - 1) % plumages} gray-{max(0, age - prime)}"
    transform="scale({size})"
  >
    <Tail growth={growth}/>
    <g class="wing far"><Wing growth={growth}/></g>
    <path class="legs" d="M-6 -18V-2M-13 1Q-6 -5 2 1M12 -18V-2M5 1Q12 -5 20 1"/>
    <path
      class="coat"
      d="M-44 -32Q-40 -66 -16 -80Q{head_x - 20.0} -92 {head_x - 19.0} {head_y}H{head_x + 15.0}Q{head_x + 6.0} -100 38 -74C52 -44 34 -12 2 -12Q-26 -12 -44 -32Z"
    />
    <path class="breast" d="M27 -82C46 -56 38 -20 6 -15Q-4 -15 -10 -19C14 -30 10 -64 27 -82Z"/>
    <path class="down" d="M21 -58q4 5 8 0M26 -47q4 5 8 0M15 -43q4 5 8 0M17 -31q4 5 8 0"/>
    <g transform="translate({head_x} {head_y}) scale({head_size})">
      <g class="head"><Head growth={growth}/></g>
    </g>
    <g class="wing near"><Wing growth={growth}/></g>
  </g>
}

view Tail(growth: F64) {
  <g transform="translate(-34 -34) scale({between(0.2, 1.0, growth)} {between(0.45, 1.0, growth)})">
    for at, (angle, length) in [(16, 0.7), (-46, 0.62), (2, 0.92), (-30, 0.86), (-14, 1.08)]
        key at {
      <g transform="rotate({angle}) scale({length})">
        <g class="plume" style.animation-delay="{-at * 700}ms">
          <path
            class={if at < 2 { "deep" } else { "coat" }}
            d="M4 -8C-40 -6 -70 14 -112 -4C-136 -14 -160 -12 -182 -34C-180 6 -150 28 -116 18C-80 10 -44 26 4 8Z"
          />
          <path class="gold" d="M-112 6C-132 -6 -154 -2 -172 -16C-164 10 -138 20 -112 6Z"/>
          <ellipse class="jewel" cx="-142" cy="4" rx="9" ry="5" transform="rotate(14 -142 4)"/>
          <path class="quill" d="M0 0C-44 10 -74 12 -112 6"/>
        </g>
      </g>
    }
  </g>
}

view Wing(growth: F64) {
  <g transform="translate(6 -68) scale({between(0.62, 1.0, growth)})">
    <path
      class="deep"
      d="M6 -4C-22 -16 -56 8 -84 34Q-68 36 -58 32Q-62 40 -68 46Q-50 46 -40 40Q-41 46 -45 51C-8 48 22 20 6 -4Z"
    />
    <path
      class="flame"
      d="M6 -4C-14 -13 -38 2 -56 18Q-46 21 -38 18Q-39 25 -43 30Q-32 31 -25 26Q-24 32 -26 37C2 32 17 14 6 -4Z"
    />
    <path
      class="gold"
      d="M6 -4C-6 -10 -20 -3 -30 5Q-23 9 -17 7Q-18 13 -19 16Q-11 16 -7 13Q-5 18 -6 21C8 16 12 6 6 -4Z"
    />
  </g>
}

view Head(growth: F64) {
  <g transform="translate(-3 -18) scale({between(0.42, 1.05, growth)})">
    <g class="crest">
      <path class="deep" d="M-2 8C-20 10 -32 2 -44 -12C-28 -12 -10 -14 4 2Z"/>
      <path class="flame" d="M-4 6C-20 -4 -18 -22 -34 -36C-10 -32 6 -16 6 4Z"/>
      <path class="gold" d="M-1 4C-8 -10 2 -22 -4 -42C14 -28 16 -10 9 4Z"/>
    </g>
  </g>
  <circle class="coat" r="23"/>
  <path class="breast" d="M21 -6C24 8 16 19 6 20C-6 18 -8 4 -6 -3C-2 -15 16 -16 21 -6Z"/>
  <path class="beak jaw" d="M18 3L31 5Q26 11 17 10Z"/>
  <path class="beak" d="M18 -5Q32 -6 37 7Q28 3 17 5Z"/>
  <circle class="cheek" cx="3" cy="8" r="4"/>
  <g class="eye">
    <circle cx="8" cy="-3" r="4.4" fill="#2a1020"/>
    <circle cx="9.4" cy="-4.6" r="1.5" fill="#fff"/>
  </g>
}
