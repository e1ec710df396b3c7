/* These are the times of the paces in script.stet. */
.pace-quick { --beat: 1.5s; }
.pace-slow { --beat: 2.6s; }
.pace-grand { --beat: 5s; }

/* It lies over the foot of the picture, so that nothing shifts when it comes and goes. */
.skip { position: absolute; margin: -0.4rem 0.4rem; translate: 0 -100%; }

/* How the whole bird moves for each step. Its head and wings are in art/bird.css. */
.actor { transform-origin: 0 -70px; animation-duration: var(--beat); animation-timing-function: ease-in-out; }

[data-step="own_name"], [data-step="your_name"] { animation-name: perk; }
[data-step="hop"] { animation-name: hop; }
[data-step="flap"] { animation-name: lift; }
[data-step="glide"] { animation-name: glide; }
[data-step="fetch"] { animation-name: fetch; }
[data-step="hide_and_seek"] { animation-name: hide; }
[data-step="tag"] { animation-name: tag; }
[data-step="moon_race"] { animation-name: race; }
[data-step="loop_the_loop"] { animation-name: loop; transform-origin: 0 -150px; }
[data-step="lullaby"] { animation-name: rock; transform-origin: 0 0; }
[data-step="twirl"], [data-step="fire_wheel"] { animation-name: twirl; }
[data-step="waltz"] { animation-name: waltz; }
[data-step="spark"] { animation-name: sneeze; transform-origin: 0 0; }
[data-step="comet"] { animation-name: comet; }
[data-step="sunrise"] { animation-name: ascend; }

@keyframes perk { 12% { translate: 0 -12px; } 24% { translate: 0 0; } }
@keyframes hop {
  10%, 50%, 90% { translate: 0 6px; scale: 1.08 0.9; }
  30%, 70% { translate: 0 -60px; scale: 0.96 1.05; }
}
@keyframes lift { 35%, 70% { translate: 0 -55px; } 52% { translate: 0 -42px; } }
@keyframes glide {
  25% { translate: -170px -70px; rotate: 8deg; }
  75% { translate: 190px -25px; rotate: 18deg; }
}
@keyframes fetch {
  15% { translate: 0 0; }
  45% { translate: 220px -20px; }
  85% { translate: 0 0; }
}
@keyframes hide { 25%, 50% { translate: -372px 40px; } 62%, 74% { translate: -345px 40px; rotate: 16deg; } }
@keyframes tag { 20% { translate: 40px -60px; } 45% { translate: 180px 70px; rotate: 35deg; } }
@keyframes race {
  12% { translate: -30px -80px; rotate: 25deg; scale: 0.7; }
  38% { translate: 600px -110px; opacity: 1; }
  38.1%, 39% { opacity: 0; }
  39% { translate: -600px -100px; }
  39.1% { opacity: 1; }
  82% { translate: -30px -90px; rotate: 25deg; scale: 0.7; }
}
@keyframes loop { from { rotate: 0deg; } 50% { scale: 0.6; } to { rotate: -360deg; } }
@keyframes rock { 20%, 70% { rotate: -7deg; } 45% { rotate: 7deg; } }
@keyframes twirl { 25%, 75% { scale: -1 1; translate: 0 -22px; } 50% { scale: 1 1; } }
@keyframes waltz {
  17% { translate: 40px -14px; rotate: 9deg; scale: 1 1; }
  34% { translate: 46px 0; scale: -1 1; }
  60% { translate: -40px -14px; rotate: -9deg; scale: -1 1; }
  78% { translate: -40px 0; scale: 1 1; }
}
@keyframes sneeze { 24% { rotate: -14deg; } 31% { rotate: 12deg; } 55% { rotate: 0deg; } }
@keyframes comet {
  20% { translate: 800px -260px; rotate: -16deg; scale: 0.7; opacity: 1; }
  20.1%, 22% { opacity: 0; }
  22% { translate: -520px -190px; rotate: 10deg; scale: 0.45; }
  22.1%, 66% { opacity: 1; }
  66% { translate: 700px -30px; rotate: 10deg; scale: 0.45; }
  66.1%, 68% { opacity: 0; }
  68% { translate: -560px -120px; scale: 0.7; }
  68.1% { opacity: 1; }
}
@keyframes ascend { 35%, 88% { translate: 10px -42px; scale: 1.1; } }
