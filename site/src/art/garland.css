.line { fill: none; stroke: #f6e3bd; stroke-width: 1.2; opacity: 0.7; }
.hanging { animation: drop 0.9s ease-out, swing 3s ease-in-out infinite alternate; }
.wished { fill: #432a55; stroke: var(--wish); stroke-width: 4; }
.tag { color: var(--night); }
.tag circle { fill: var(--gold); }
.tag :global(svg) { width: 12px; height: 12px; }

@keyframes drop { from { scale: 0; } 60% { scale: 1.35; } }
@keyframes swing { from { rotate: -3deg; } to { rotate: 3deg; } }
