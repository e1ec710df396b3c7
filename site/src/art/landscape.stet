// The rooftop where the phoenix lives. A life passes as one day does, from dawn to nightfall.
import math { pi }
import ../rules/lifespan { Age, visits_in_a_life }

table Light | zenith: Literal | horizon: Literal | far: Literal | near: Literal | wall: Literal {
  dawn      | "#4b4f9c"       | "#ffc3a0"        | "#b4809f"    | "#7a5689"     | "#553a66"
  morning   | "#4f93cf"       | "#ffe9c2"        | "#dcb096"    | "#b58479"     | "#83565a"
  noon      | "#3f9fd8"       | "#d7f1ee"        | "#e6c595"    | "#c79a6e"     | "#96654c"
  afternoon | "#4d86bd"       | "#ffe0a1"        | "#dca779"    | "#b37860"     | "#824d45"
  sunset    | "#513f8c"       | "#ffa463"        | "#aa5f73"    | "#733f66"     | "#4c2a50"
  dusk      | "#24204f"       | "#a8527c"        | "#5a3568"    | "#3d2656"     | "#2c1c42"
  night     | "#0f1030"       | "#3d2d66"        | "#2c2454"    | "#211b45"     | "#1c1536"
}

table light_at(age: Age) -> Light {
  0      => :dawn
  1..=3  => :morning
  4..=6  => :noon
  7..=8  => :afternoon
  9..=10 => :sunset
  11     => :dusk
  else   => :night
}

pub view Sky(age: Age) {
  live light = light_at(age)
  live arc = pi * (F64(age) + 0.5) / F64(visits_in_a_life - 1)

  <linearGradient id="sky" x2="0" y2="1">
    <stop offset="0" stop-color={@light.zenith}/>
    <stop offset="0.75" stop-color={@light.horizon}/>
  </linearGradient>
  <radialGradient id="halo">
    <stop offset="0.2" stop-color="#fff3c4" stop-opacity="0.8"/>
    <stop offset="1" stop-color="#ffd27a" stop-opacity="0"/>
  </radialGradient>
  <rect width="800" height="450" fill="url(#sky)"/>
  <g class="stars" class.out={@light is :dawn | :dusk | :night}>
    for star in 1..=46 {
      <circle cx={star * 173 % 800} cy={star * star * 37 % 240} r={0.7 + F64(star % 3) * 0.4}/>
    }
  </g>
  <g
    class="sun"
    class.out={@light is not :night}
    transform="translate({430.0 - 270.0 * @arc.cos()} {315.0 - 190.0 * @arc.sin()})"
  >
    <circle r="95" fill="url(#halo)"/>
    <circle r="27" fill="#fff6d6"/>
  </g>
  <g class="clouds" class.out={@light is not :night}>
    <path d="M150 190q10 -20 32 -12q14 -22 40 -6q26 -4 32 18Z"/>
    <path d="M590 222q8 -14 24 -9q12 -18 32 -4q22 -3 26 13Z"/>
  </g>
}

pub view Land(age: Age) {
  live light = light_at(age)

  <path
    fill={@light.far}
    d="M0 322Q110 290 240 318T500 312L560 270L604 304L628 286L668 316Q740 300 800 314V450H0Z"
  />
  <path
    fill={@light.near}
    d="M0 352H96V330H130V346H160V326a24 24 0 0 1 22 -24v-10h4v10a24 24 0 0 1 22 24V348H232V292l6 -14l6 14V356H300V366H520V350H560V338a17 17 0 0 1 34 0V354H640V332H690V346H716L720 262l5 -9l5 9L734 346H800V450H0Z"
  />
  <g class="windows" class.out={@light is :dusk | :night}>
    for x in [106, 172, 190, 235, 574, 652, 672] {
      <rect x={x} y={338 + x % 13} width="5" height="8" rx="2"/>
    }
  </g>
  <rect fill={@light.wall} y="388" width="800" height="62"/>
  <rect fill="#fff" opacity="0.14" y="388" width="800" height="9"/>
  <path class="tiles" d="M0 424H800"/>
  <g class="perch">
    <path d="M400 322V398M372 402Q400 384 428 402M346 312Q352 324 372 322H428Q448 324 454 312"/>
    <circle cx="400" cy="350" r="7"/>
  </g>
}

// It stands in front of the bird, which hides behind it.
pub view Palm(age: Age) {
  <g fill={light_at(age).wall}>
    <path d="M24 388Q52 220 36 62L50 60Q76 220 60 388Z"/>
    for angle in [-150, -112, -72, -36, 4, 44, 150, 188] {
      <path
        transform="translate(43 58) rotate({angle})"
        d="M0 0Q58 -34 116 14L96 6L94 16L76 2L72 13L56 0L50 11L36 0L28 9Z"
      />
    }
  </g>
}
