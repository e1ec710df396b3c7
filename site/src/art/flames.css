.flames { animation: catch 0.45s ease-out; }
path { animation: lick 0.42s ease-in-out infinite alternate; }
path:nth-of-type(2) { animation-duration: 0.31s; }
path:nth-of-type(3) { animation-duration: 0.23s; }

.glow { fill: #ff7a2f; opacity: 0.45; filter: blur(3px); }
.spark { fill: #ffe9a3; animation: fly 1.4s ease-out infinite; }

@keyframes fly { to { translate: 2px -22px; opacity: 0; } }
@keyframes catch { from { scale: 0; } 70% { scale: 1.25; } }
@keyframes lick { from { transform: skewX(-6deg) scale(1.04, 0.9); } to { transform: skewX(6deg) scale(0.94, 1.1); } }
