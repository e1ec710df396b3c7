// A drawing of each keepsake, which fits a square of 64 round the origin.
import ../rules/keepsakes { Keepsake }

pub view KeepsakeArt(keepsake: Keepsake) {
  <g stroke-linecap="round" stroke-linejoin="round" stroke-width="2" fill="none">
    match keepsake {
      :cinnamon => <g transform="rotate(-38)">
        <rect x="-28" y="-11" width="54" height="11" rx="4" fill="#a9552b"/>
        <rect x="-25" y="-1" width="54" height="12" rx="4" fill="#cb7440"/>
        <path d="M-22 -6H18M-18 5H23" stroke="#7c3a1c"/>
        <path d="M-2 -11V11M3 -11V11" stroke="#f6e3bd"/>
      </g>
      :myrrh => <g>
        <path d="M-8 -24Q10 -22 14 -4Q16 12 -2 12Q-20 10 -17 -6Z" fill="#e8962b"/>
        <path d="M-27 14Q-22 0 -9 5Q2 12 -4 23Q-22 28 -27 14Z" fill="#c2641f"/>
        <path d="M4 14Q10 0 22 4Q31 14 23 23Q8 27 4 14Z" fill="#f7b945"/>
        <path d="M-8 -14L-11 -5M13 11L18 9M-20 13L-16 10" stroke="#fff0c4"/>
      </g>
      :star_anise => <g>
        for angle in 0..360 by 45 {
          <g transform="rotate({angle})">
            <path d="M0 0Q-10 -16 0 -28Q10 -16 0 0Z" fill="#a5542e"/>
            <ellipse cy="-15" rx="2.2" ry="4.5" fill="#f0b877"/>
          </g>
        }
      </g>
      :pine_cone => <g transform="rotate(20)">
        <path d="M0 -22V-29" stroke="#7c4a28" stroke-width="4"/>
        <path d="M0 -23C26 -22 20 14 0 29C-20 14 -26 -22 0 -23Z" fill="#96603a"/>
        <path
          d="M-16 -12q5 8 11 0q5 8 10 0q6 8 11 0M-15 -2q7 9 15 0q8 9 15 0M-12 8q4 7 8 0q4 7 8 0q4 7 8 0M-6 18q6 6 12 0"
          stroke="#e2b482"
        />
      </g>
      :candle => <g>
        <rect x="-10" y="-14" width="20" height="38" rx="3" fill="#f8d977"/>
        <path d="M-10 -12Q0 -18 10 -12V-2q-3 4 -5 -2q-3 12 -7 0q-5 3 -8 -2Z" fill="#fff4d0"/>
        <path d="M0 -15Q-1 -22 3 -26" stroke="#b9a79b"/>
        <path d="M-19 24H19" stroke="#c98b3a" stroke-width="6"/>
      </g>
      :orange => <g>
        <circle cy="3" r="23" fill="#f68a1f"/>
        <path
          d="M0 -17V24M-11 -14Q-20 3 -11 21M11 -14Q20 3 11 21"
          stroke="#60290f"
          stroke-width="3.5"
          stroke-dasharray="0 7"
        />
        <path d="M0 -19Q6 -32 20 -27Q14 -16 0 -19Z" fill="#5fa653"/>
      </g>
      :ribbon => <g>
        <path d="M-2 -4L-20 22L-11 21L-7 29L2 -2L9 28L14 20L22 22Z" fill="#c2284c"/>
        <path d="M0 -6C-30 -38 -40 16 0 -2C40 16 30 -38 0 -6Z" fill="#f2476b"/>
        <path d="M-6 -5L-16 -9M6 -5L16 -9" stroke="#a91c3e"/>
        <circle cy="-4" r="5" fill="#ff8199"/>
      </g>
      :feather => <g transform="rotate(38)">
        <path d="M0 -32C18 -16 14 10 0 20C-14 10 -18 -16 0 -32Z" fill="#54a5ee"/>
        <path
          d="M-8 -17L0 -11L8 -17M-10 -7L0 0L10 -7M-8 4L0 10L8 4"
          stroke="#1f3f86"
          stroke-width="3"
        />
        <path d="M0 -24V32" stroke="#eaf4ff"/>
      </g>
      :paper_boat => <g>
        <path d="M0 -22L17 8H-17Z" fill="#cfd9ea"/>
        <path d="M0 -22L17 8H0Z" fill="#fff"/>
        <path d="M-30 -2L0 8L30 -2L17 20H-17Z" fill="#f3f0e8"/>
        <path d="M-30 -2L0 8L-17 20Z" fill="#b9c6dc"/>
      </g>
      :lavender => <g>
        for angle in [-22, 0, 22] {
          <g transform="rotate({angle} 0 16)">
            <path d="M0 29V-10" stroke="#79ad74"/>
            <path d="M0 -26V-2" stroke="#b490f5" stroke-width="9" stroke-dasharray="0 7"/>
          </g>
        }
        <path d="M-4 16H4" stroke="#f6e3bd" stroke-width="4"/>
      </g>
      :yarn => <g>
        <path d="M8 19Q20 30 29 20" stroke="#35b8a6" stroke-width="3"/>
        <circle cx="-3" r="22" fill="#35b8a6"/>
        <path
          d="M-21 -10Q0 -8 13 14M-23 -1Q-6 1 5 19M-21 9Q-11 10 -5 20M-10 -19Q-2 -16 1 -6M0 -20Q9 -14 9 2M10 -16Q17 -8 15 7"
          stroke="#157569"
        />
      </g>
      :mitten => <g transform="rotate(14)">
        <path d="M-11 18V8C-32 -4 -22 -16 -12 -5C-16 -36 22 -36 17 -2L14 18Z" fill="#62ad5b"/>
        <path d="M-9 -3l4 -5l4 5l4 -5l4 5l4 -5l3 4" stroke="#fff6e0"/>
        <rect x="-14" y="15" width="31" height="12" rx="4" fill="#fff6e0"/>
      </g>
      :top => <g transform="rotate(16)">
        <path d="M0 -28V-12" stroke="#d9a66b" stroke-width="6"/>
        <path d="M-25 -2Q0 -28 25 -2Q12 14 0 28Q-12 14 -25 -2Z" fill="#4d7fe0"/>
        <path d="M-25 -2Q0 8 25 -2L18 7Q0 15 -18 7Z" fill="#ffd45e"/>
        <path d="M-12 -9Q0 -5 12 -9" stroke="#fff"/>
      </g>
      :spoon => <g transform="rotate(40)">
        <path d="M0 -6V31" stroke="#d9a66b" stroke-width="7"/>
        <ellipse cy="-17" rx="13" ry="17" fill="#d9a66b"/>
        <ellipse cy="-18" rx="8" ry="11.5" fill="#b47e45"/>
      </g>
      :acorn => <g transform="rotate(-18)">
        <path d="M-16 -4C-18 16 -6 22 0 28C6 22 18 16 16 -4Z" fill="#d99a4a"/>
        <path d="M0 -18Q0 -25 5 -28" stroke="#86562f" stroke-width="4"/>
        <path d="M-21 -2C-22 -26 22 -26 21 -2Q0 3 -21 -2Z" fill="#86562f"/>
        <path d="M-13 -7H14M-8 -13H10" stroke="#c0925f" stroke-width="3" stroke-dasharray="0 6"/>
      </g>
      :button => <g>
        <circle r="23" fill="#e3cfa8"/>
        <circle r="16" stroke="#ab8f62"/>
        <path d="M-5 -5h0M5 -5h0M-5 5h0M5 5h0" stroke="#5b4430" stroke-width="6"/>
        <path d="M-5 -5L5 5M5 -5L-5 5" stroke="#d43f5c"/>
      </g>
      :shell => <g>
        <path d="M-11 14H11L9 25H-9Z" fill="#e39a9a"/>
        <path
          d="M0 22L-26 -1Q-29 -12 -19 -14Q-17 -24 -7 -21Q0 -28 7 -21Q17 -24 19 -14Q29 -12 26 -1Z"
          fill="#ffcfc4"
        />
        <path d="M-3 15L-18 -12M-1 14L-7 -19M1 14L7 -19M3 15L18 -12" stroke="#dd8c8f"/>
      </g>
      :bell => <g transform="rotate(12)">
        <circle cy="-23" r="4.5" stroke="#c8912b" stroke-width="3"/>
        <circle cy="20" r="6" fill="#a8741d"/>
        <path d="M0 -20C22 -20 12 6 24 17H-24C-12 6 -22 -20 0 -20Z" fill="#f4c545"/>
        <path d="M-18 10H18" stroke="#c8912b"/>
        <path d="M-6 -12Q-10 -8 -10 2" stroke="#fff4c9"/>
      </g>
    }
  </g>
}
