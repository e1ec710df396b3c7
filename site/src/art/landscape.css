stop { transition: stop-color 1.6s; }
path, rect, g { transition: fill 1.6s, opacity 1.6s, transform 1.6s; }

.sun, .stars, .clouds, .windows { opacity: 0; }
.stars.out { opacity: 0.85; }
.clouds.out { opacity: 0.4; }
.sun.out, .windows.out { opacity: 1; }
.stars, .clouds { fill: #fff; }
.clouds { animation: drift 40s ease-in-out infinite alternate; }
.windows { fill: #ffcf70; }

.tiles { stroke: #fff; stroke-width: 7; stroke-dasharray: 0 24; stroke-linecap: round; opacity: 0.1; }
.perch { fill: #d9a441; }
.perch path { fill: none; stroke: #d9a441; stroke-width: 6; stroke-linecap: round; }

@keyframes drift { to { translate: 70px 0; } }
