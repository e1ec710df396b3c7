<svg xmlns="http://www.w3.org/2000/svg" viewBox="-12 -23 24 25">
  <path fill="#e8432c" d="M0 1C-9 1 -9 -7 -6 -13Q-5 -9 -3 -9C-5 -15 -1 -18 1 -22C1 -16 5 -15 5 -10Q7 -11 7 -14C10 -6 8 1 0 1Z"/>
  <path fill="#ffe9c2" d="M0 -10C2.5 -10 4 -6 4 -4A4 4 0 0 1 -4 -4C-4 -6 -2.5 -10 0 -10Z"/>
</svg>
