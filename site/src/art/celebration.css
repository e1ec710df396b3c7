.firework { stroke-width: 4; stroke-linecap: round; animation: bloom 2.6s ease-out infinite; }
.string { fill: none; stroke: #f6e3bd; stroke-width: 1.2; }
.lantern { filter: drop-shadow(0 0 7px currentColor); }

@keyframes bloom { from { scale: 0; } 55% { opacity: 1; } to { scale: 1.5; opacity: 0; } }
