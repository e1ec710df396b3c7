.speech, .thought { fill: #fffaf0; animation: pop 0.35s ease-out; }
text, .bubble { font: italic 600 24px / 28px var(--font-heading); }
text { fill: #3a1d33; text-anchor: middle; }

.room { display: flex; align-items: end; height: 100%; }
.bubble { padding: 8px 24px; border-radius: 22px; background: #fffaf0; color: #3a1d33; text-align: center; overflow-wrap: anywhere; }

.gap { color: #6a5fb8; animation: flicker 1.4s ease-in-out infinite alternate; }
.gap circle { fill: none; stroke: currentColor; stroke-width: 2; stroke-dasharray: 5 5; }
.gap text { fill: currentColor; font-size: 40px; }
.gap :global(svg) { width: 26px; height: 26px; }
.missing { font-size: 17px; }

@keyframes pop { from { scale: 0; } 70% { scale: 1.08; } }
@keyframes flicker { to { opacity: 0.4; } }
