// A drawing of each guest, which faces left and fits a square of 64 round the origin.
import ../rules/wishes { Guest }
import ./frankincense_art { LumpArt }

// A guest by itself, for use outside an `<svg>`.
pub view GuestIcon(guest: Guest) {
  <svg class="guest-icon" viewBox="-32 -32 64 64" aria-hidden="true"><GuestArt guest={guest}/></svg>
}

// A guest that flies in and settles on the origin, or hovers over it.
pub view Visitor(guest: Guest, has_gift: Bool = false) {
  <g class="visitor" class.pleased={has_gift} data-guest={guest.name}>
    <g class="body"><g transform="translate(0 -45) scale(1.5)"><GuestArt guest={guest}/></g></g>
  </g>
  if has_gift {
    <g transform="translate(-66 -16) scale(0.7)"><g class="gift"><LumpArt/></g></g>
  }
}

view GuestArt(guest: Guest) {
  <g stroke-linecap="round" stroke-linejoin="round" stroke-width="1.5" fill="none">
    match guest {
      :magpie => <Magpie/>
      :moth => <Moth/>
      :owl => <Owl/>
    }
  </g>
}

view Magpie() {
  <path d="M-8 17V30h-4M-1 17V30h-4" stroke="#8d8aa3" stroke-width="2"/>
  <path d="M7 4L29 -16Q33 -12 31 -7L11 14Z" fill="#2a8f96"/>
  <path d="M-23 -19L-32 -15L-23 -13Z" fill="#8d8aa3"/>
  <path
    d="M-24 -16C-25 -29 -7 -30 -5 -17Q-3 -9 13 4C13 22 -22 26 -22 -2Q-21 -9 -24 -16Z"
    fill="#16162b"
    stroke="#8d8aa3"
    stroke-width="0.8"
  />
  <path d="M-19 3Q-6 -2 8 12C2 21 -16 21 -19 3Z" fill="#fff"/>
  <path d="M-11 -7Q4 -8 19 11Q-9 14 -11 -7Z" fill="#3b62d1"/>
  <path d="M-11 -7Q-1 -8 6 -1Q-5 3 -11 -7Z" fill="#fff"/>
  <circle cx="-17" cy="-19" r="2.4" fill="#fff"/>
  <circle cx="-17.5" cy="-19" r="1.3" fill="#16162b"/>
}

view Moth() {
  for side in [-1, 1] {
    <g transform="scale({side} 1)">
      <path d="M1 0Q24 -2 22 11Q20 18 13 19Q12 26 15 30Q4 26 1 0Z" fill="#9fd9a8"/>
      <path d="M1 -7Q16 -24 31 -19Q31 4 1 3Z" fill="#cff3c9" stroke="#b0689a"/>
      <circle cx="18" cy="-9" r="3.5" fill="#f7c154" stroke="#b0689a"/>
      <circle cx="12" cy="9" r="2.2" fill="#f7c154"/>
      <path d="M1 -14Q2 -24 9 -28Q10 -19 1 -14Z" fill="#e8b04b"/>
    </g>
  }
  <ellipse cy="2" rx="4" ry="13" fill="#fff6e0"/>
  <circle cy="-11" r="5" fill="#fff6e0"/>
  <path d="M-2.4 -11.5h0M2.4 -11.5h0" stroke="#2a1020" stroke-width="2.4"/>
}

view Owl() {
  <path d="M-19 -29L-8 -23H8L19 -29L20 -12C28 14 16 29 0 29C-16 29 -28 14 -20 -12Z" fill="#9a6a45"/>
  <ellipse cx="-2" cy="13" rx="13" ry="15" fill="#f0d9ae"/>
  <path d="M-9 8l2 3l2 -3M1 8l2 3l2 -3M-4 17l2 3l2 -3" stroke="#9a6a45"/>
  <path d="M19 -2Q27 16 14 25Q8 10 19 -2Z" fill="#6e462c"/>
  for x in [-10, 7] {
    <circle cx={x} cy="-11" r="9.5" fill="#fbeed3"/>
    <circle cx={x - 1} cy="-11" r="5.5" fill="#f7b22e"/>
    <circle cx={x - 2} cy="-11" r="3" fill="#2a1020"/>
  }
  <path d="M-5 -6H1L-2 2Z" fill="#d9822b"/>
  <path d="M-10 30h6M3 30h6" stroke="#d9822b" stroke-width="3"/>
}
