.nest { display: block; width: min(var(--nest-width), 100dvh - 0.5rem); margin: 0 auto; overflow: visible; }

.keepsake circle { fill: #173a45; stroke: var(--cool); stroke-width: 0.4; transition: fill 0.5s, stroke 0.5s; }
.spreading .keepsake circle, .sinking .keepsake circle { fill: #20141c; stroke: #7b5a48; }
.twigs, .thing, .fire, .elder { transition: filter 2.2s, opacity 2.2s; }
.silhouette { filter: brightness(0.45) sepia(0.6); }

/* A fire that's too cool sinks back and harms nothing. */
.sinking .fire { opacity: 0; filter: hue-rotate(190deg); }

/* One that hatches the egg leaves ash. */
:is(.hatching, .hatched) .burned circle { fill: #2d2830; stroke: #49424f; }
:is(.hatching, .hatched) .burned .thing { filter: grayscale(1) brightness(0.6); opacity: 0.45; }
:is(.hatching, .hatched) .twigs { filter: grayscale(0.85) brightness(0.75); }
.hatching .elder { opacity: 0; }
.hatching .fire { opacity: 0; transition-timing-function: ease-in; }
.hatching .egg { scale: 2.6; transition: scale 1.6s; animation: wobble 0.3s 1s ease-in-out infinite alternate; }

.hatchling { animation: burst 0.6s ease-out; }
.glow { fill: var(--gold); opacity: 0.55; filter: blur(4px); }

.smoke { color: var(--ink); opacity: 0; animation: drift-up 4s ease-out; }
.smoke :global(svg) { width: 24px; height: 24px; }

@keyframes drift-up { 20%, 55% { opacity: 0.95; } to { translate: 14px -110px; } }
@keyframes wobble { from { rotate: -9deg; } to { rotate: 9deg; } }
@keyframes burst { from { scale: 0.6; } 60% { scale: 1.25; } }
