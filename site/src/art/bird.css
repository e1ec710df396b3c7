/* Each life has its own plumage, which turns toward ash in the last visits. */
.bird { --ash: 0%; }
.plumage-0 { --coat: #e8432c; --deep: #a81e3a; --flame: #f9822a; --jewel: #17a5a5; }
.plumage-1 { --coat: #f2701d; --deep: #b5321f; --flame: #fba324; --jewel: #3566d6; }
.plumage-2 { --coat: #d92c5c; --deep: #7d1d62; --flame: #f76b45; --jewel: #22b58a; }
.plumage-3 { --coat: #c9262b; --deep: #53246e; --flame: #f0572b; --jewel: #8a4be0; }
.gray-1 { --ash: 8%; }
.gray-2 { --ash: 17%; }
.gray-3 { --ash: 27%; }
.gray-4 { --ash: 38%; }

.coat { fill: color-mix(in oklab, var(--coat), #b7a9b4 var(--ash)); }
.deep { fill: color-mix(in oklab, var(--deep), #756a80 var(--ash)); }
.flame { fill: color-mix(in oklab, var(--flame), #d9ccc6 var(--ash)); }
.gold { fill: color-mix(in oklab, #ffcb45, #f3ece0 var(--ash)); }
.breast { fill: color-mix(in oklab, #ffd98a, #f6f0e6 var(--ash)); }
.jewel { fill: var(--jewel); }
.beak { fill: #6b3420; }
.cheek { fill: #ff7a59; opacity: 0.55; }
.legs, .quill, .down { fill: none; stroke-linecap: round; }
.legs { stroke: #6b3420; stroke-width: 4; }
.quill { stroke: #ffcb45; stroke-width: 1.6; }
.down { stroke: #eda23c; stroke-width: 1.6; }

.wing { transform-origin: 6px -66px; }
.head { transform-origin: 0 16px; }
.jaw { transform-origin: 17px 4px; }
.eye { transform-origin: 8px -3px; animation: blink 5s infinite; }
.plume { animation: sway 3.6s ease-in-out infinite alternate; }
.crest { animation: sway 1.3s ease-in-out infinite alternate; }

.calling .jaw, .gazing .jaw { animation: call 0.35s ease-in-out infinite alternate; }
.calling .head { rotate: -8deg; }
.gazing .head { rotate: -26deg; }

.flapping .near { animation: beat-near 0.22s ease-in-out infinite alternate; }
.flapping .far { animation: beat-far 0.22s ease-in-out infinite alternate; }
.soaring .near { rotate: 62deg; scale: 1.7; animation: unfold 0.4s ease-out; }
.soaring .far { rotate: 100deg; scale: 1.55; animation: unfold 0.4s ease-out; }
.hiding .near { animation: peekaboo var(--beat) ease-in-out; }

@keyframes call { to { rotate: 24deg; } }
@keyframes beat-near { from { rotate: -14deg; scale: 1.3; } to { rotate: 80deg; scale: 1.6; } }
@keyframes beat-far { from { rotate: 20deg; scale: 1.2; } to { rotate: 112deg; scale: 1.5; } }
@keyframes unfold { from { rotate: 0deg; scale: 1; } }
@keyframes peekaboo { 18%, 62% { rotate: 150deg; scale: 1.6; } 74%, 88% { rotate: 55deg; scale: 1.5; } }

/* It starts the step, falters, and is left with its head on one side. */
.puzzled { animation: falter 1.2s ease-out; }
.puzzled .head { rotate: 16deg; animation: wonder 2.4s ease-in-out; }
.puzzled .wing.near { rotate: 14deg; animation: false-start 1.2s ease-out; }
.puzzled .crest { rotate: -32deg; animation: none; }

@keyframes falter { 20% { translate: 0 -10px; } 40% { translate: 0 0; rotate: 7deg; } 65% { rotate: -5deg; } }
@keyframes wonder { from, 25% { rotate: 0deg; } 45%, 65% { rotate: -20deg; } }
@keyframes false-start { from { rotate: 0deg; } 25%, 50% { rotate: 60deg; } }
@keyframes blink { 0%, 94%, 100% { scale: 1 1; } 97% { scale: 1 0.1; } }
@keyframes sway { from { rotate: -2.5deg; } to { rotate: 2.5deg; } }
