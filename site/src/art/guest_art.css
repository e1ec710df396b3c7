.visitor { filter: drop-shadow(0 0 1px #2a1c38); animation: arrive 1.6s ease-out; }
.pleased .body { animation: cheer 0.4s ease-out 6 alternate; }
[data-guest="moth"] .body { translate: 0 -14px; animation: flutter 0.5s ease-in-out infinite alternate; }
.gift { filter: drop-shadow(0 0 8px #fff6d6); animation: give 0.6s ease-out; }

@keyframes arrive { from { translate: 320px -260px; rotate: -24deg; } 70% { translate: 10px -36px; rotate: 10deg; } }
@keyframes cheer { to { translate: 0 -16px; } }
@keyframes flutter { to { translate: 0 -24px; scale: 0.8 1; } }
@keyframes give { from { translate: 50px -70px; scale: 0; } }
