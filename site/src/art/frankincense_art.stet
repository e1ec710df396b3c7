// A lump of frankincense, which fits a square of 64 round the origin.
pub view LumpArt() {
  <g stroke-linecap="round" stroke-linejoin="round" stroke-width="2.5" fill="none">
    <path
      d="M2 -25Q14 -20 15 -8Q27 0 22 14Q14 27 -4 24Q-24 23 -23 6Q-21 -4 -13 -9Q-10 -23 2 -25Z"
      fill="#f6efb4"
    />
    <path d="M22 14Q14 27 -4 24Q-19 23 -22 13Q4 22 20 -1Q25 6 22 14Z" fill="#d5c878"/>
    <path d="M-1 -17Q-6 -14 -7 -7M-14 1L-16 6" stroke="#fff"/>
    <path d="M6 -4h0M0 8h0M11 5h0" stroke="#d5c878" stroke-width="4"/>
  </g>
}

// The jar, with up to 12 lumps heaped in it.
pub view JarIcon(lumps: Int) {
  <svg class="jar-icon" viewBox="-32 -32 64 64" aria-hidden="true">
    <path
      d="M-13 -22V-17Q-24 -14 -24 -2V21Q-24 30 -15 30H15Q24 30 24 21V-2Q24 -14 13 -17V-22Z"
      fill="#2c4a63"
      stroke="#a8d4ea"
      stroke-width="2"
    />
    for at in 0..lumps {
      <g transform="translate({[0, -14, 14][at % 3]} {21 - at / 3 * 9}) scale(0.33)"><LumpArt/></g>
    }
    <rect x="-15" y="-30" width="30" height="9" rx="3" fill="#c08a55"/>
  </svg>
}
