// Three tongues of flame that stand on the origin, and are about 20 high.
pub view Flames() {
  <g class="flames">
    <circle class="glow" cy="-6" r="11"/>
    for spark in -1..=1 {
      <circle
        class="spark"
        cx={spark * 5}
        cy="-12"
        r="0.5"
        style.animation-delay="{spark * 470}ms"
      />
    }
    <path
      fill="#e8432c"
      d="M0 1C-9 1 -9 -7 -6 -13Q-5 -9 -3 -9C-5 -15 -1 -18 1 -22C1 -16 5 -15 5 -10Q7 -11 7 -14C10 -6 8 1 0 1Z"
    />
    <path
      fill="#ff9a2e"
      d="M0 1C-7 1 -6 -5 -4 -8Q-3 -6 -2 -6C-3 -10 -1 -13 0 -16C1 -11 6 -9 5 -4Q4 1 0 1Z"
    />
    <path fill="#ffe9a3" d="M0 1C-4 1 -3 -4 0 -9C3 -4 4 1 0 1Z"/>
  </g>
}
