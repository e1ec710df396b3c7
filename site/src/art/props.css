.rising { animation: rise 0.9s ease-out; }
.racing { animation: moon-race var(--beat) ease-in-out both; }
.craters { stroke: #ddd5c0; stroke-width: 11; stroke-linecap: round; }

.daybreak { fill: #ffb347; animation: dawn var(--beat) ease-in-out both; }
.sunburst { animation: sun-up var(--beat) ease-in-out both; }
.rays { fill: #fff2b8; opacity: 0.45; animation: turn 24s linear infinite; }

.embers { animation: turn 1.3s linear infinite; }
.wheel { fill: none; stroke: #ffb347; stroke-width: 12; opacity: 0.45; }
.comet path { fill: #ffe9a3; opacity: 0.5; }

.note { fill: #fffaf0; stroke: #5a2a4a; animation: float 1.5s ease-out infinite backwards; }
.spark { fill: #ffe27a; stroke: #ff7a2f; animation: scatter var(--beat) ease-out both; }
.smoke { fill: none; stroke: #f4eefa; stroke-width: 4; animation: puff 1.6s ease-out infinite backwards; }
.date { fill: #7a2f1c; stroke: #e9a86a; animation: thrown var(--beat) ease-in-out both; }

.cat { fill: #2a1c38; stroke: #2a1c38; stroke-width: 3; stroke-linejoin: round; filter: drop-shadow(0 0 1px #ffe2b8); }
.cat-tail { fill: none; stroke-width: 7; stroke-linecap: round; transform-origin: 16px -4px; animation: swish 2.6s ease-in-out infinite alternate; }
.cat-eyes { stroke: #d9f27a; stroke-width: 4; stroke-linecap: round; }
.startled { animation: leap var(--beat) ease-out; }

@keyframes rise { from { translate: 0 200px; opacity: 0; } }
@keyframes moon-race { from { translate: 470px 0; opacity: 0; } 10% { opacity: 1; } 35% { translate: 860px -20px; opacity: 1; } 35.1% { opacity: 0; } 36% { translate: -60px 10px; opacity: 0; } 36.1% { opacity: 1; } 90% { opacity: 1; } to { translate: 250px -10px; opacity: 0; } }
@keyframes dawn { from, to { opacity: 0; } 35%, 88% { opacity: 0.92; } }
@keyframes sun-up { from { translate: 0 300px; opacity: 0; } 40%, 88% { translate: 0 0; opacity: 1; } to { opacity: 0; } }
@keyframes turn { to { rotate: 360deg; } }
@keyframes float { from { opacity: 0; } 15%, 70% { opacity: 1; } to { translate: 130px -45px; rotate: 16deg; opacity: 0; } }
@keyframes scatter { from, 28% { opacity: 0; translate: 0 0; } 32%, 70% { opacity: 1; } to { translate: 120px 0; opacity: 0; } }
@keyframes puff { from { opacity: 0; scale: 0.4; } 15% { opacity: 0.9; } to { translate: 170px -30px; scale: 2.6; opacity: 0; } }
@keyframes thrown { from { translate: -300px 200px; } 22% { translate: 40px -90px; } 45% { translate: 220px -20px; } 85%, to { translate: 0 0; } }
@keyframes swish { to { rotate: 16deg; } }
@keyframes leap { 42%, 75% { translate: 0 0; } 56% { translate: 26px -56px; } }
