@import "stet/look";

@palette { color: #f4b942 }

:root {
  --night: #140f24;
  --panel: #1f1836;
  --raised: #2b2248;
  --line: #40365f;
  --faint: #8378a5;
  --soft: #b3a9cf;
  --ink: #f8f0e3;
  --gold: #f7c154;
  --ember: #ff8552;
  --ghost: #c3bbff;
  --cool: #7fdcd2;
  --wish: #ff8fdc;
  --font-heading: "Iowan Old Style", "Palatino Linotype", Palatino, Georgia, "Liberation Serif", serif;
  --radius: 10px;
}

html, body { background: var(--night); }

.page {
  --background: var(--night);
  --foreground: var(--ink);
  --card: var(--panel);
  --popover: var(--panel);
  --border: var(--line);
  --secondary: var(--line);
  --accent: var(--raised);
  --muted: var(--raised);
  --muted-foreground: var(--soft);
  /* A short window gets a narrower page, so that the picture, the next move and the wishes fit. */
  max-width: clamp(66rem, 178dvh - 15rem, 94rem);
  min-height: 100dvh;
  margin: 0 auto;
  padding: 0 1.25rem 1.25rem;
  background: var(--night);
  color: var(--ink);
}

:where(main, .masthead) :is(h1, h2, h3, p) { margin: 0; }
h1, h2, h3 { font-family: var(--font-heading); font-weight: 600; letter-spacing: 0; }
h2 { font-size: 1.15rem; }
h3 { font-size: 1.1rem; }

/* The lessons are on the left. The picture is on the right, with the next move and the wishes below it. */
.screen {
  display: grid;
  grid-template: "lessons stage" auto "lessons move" 1fr / 27rem minmax(0, 1fr);
  gap: 0.9rem;
  padding: 0;
}
.screen:has(.wishes) { grid-template-areas: "lessons stage" "lessons move" "lessons wishes"; }
.lessons { grid-area: lessons; }
.wishes { grid-area: wishes; }
.stage { grid-area: stage; overflow: hidden; border-radius: 16px; background: var(--panel); }
.hearth {
  --nest-width: min(100%, max(26rem, 100dvh - 18rem));
  padding: 0.25rem;
  background: radial-gradient(closest-side, #4a2238, var(--panel));
}
.move { grid-area: move; }

.panel {
  display: flex;
  flex-direction: column;
  gap: 0.6rem;
  padding: 0.9rem 1rem;
  border-radius: 16px;
  background: var(--panel);
}

dialog.book { display: grid; gap: 0.9rem; width: min(38rem, 100% - 1rem); max-width: none; }
.book :is(h2, h3, p, footer) { margin: 0; }
.book h2 { color: var(--gold); font-size: 1.5rem; outline: none; }
.book footer { display: flex; justify-content: end; gap: 0.5rem; }

/* A tooltip may lie over a place or a button, so the mouse goes straight through it. */
.tooltip { pointer-events: none; }

.page > .alert { margin: 0 0 0.9rem; }

.announcement { align-items: center; justify-content: center; text-align: center; }
.announcement p { max-width: 38rem; color: var(--soft); }

.hint {
  display: grid;
  flex: 1;
  place-items: center;
  min-height: 7rem;
  padding: 0.7rem 2rem;
  border: 1px dashed var(--line);
  border-radius: 12px;
  color: var(--soft);
  text-align: center;
}

.scene { display: block; width: 100%; }

.caption {
  display: grid;
  place-items: center;
  min-height: 3.7rem;
  padding: 0.4rem 1.25rem;
  font-family: var(--font-heading);
  font-size: 1.12rem;
  line-height: 1.25;
  text-align: center;
}

@media (max-width: 60rem) {
  .page { padding: 0 0.5rem 1rem; }
  .screen { grid-template: "stage" "lessons" "move" / minmax(0, 1fr); gap: 0.5rem; }
  /* The picture and its caption are never taller than the window. */
  .stage.pinned { justify-self: center; width: min(100%, (100dvh - 5rem) * 16 / 9); }
  .screen:has(.wishes) { grid-template-areas: "stage" "wishes" "lessons" "move"; }
  .nesting { grid-template-areas: "stage" "move" "lessons"; }
  .nesting:has(.wishes) { grid-template-areas: "stage" "wishes" "move" "lessons"; }
  .panel { padding: 0.8rem 0.7rem; }
  .caption { min-height: 4.2rem; padding: 0.3rem 0.7rem; font-size: 0.95rem; }
}

/* On a phone the bird stays in sight while the lessons scroll. */
@media (max-width: 36rem) and (min-height: 38rem) {
  html:has(.pinned) { --pinned-height: calc(56vw + 5rem); scroll-padding-top: var(--pinned-height); }
  .stage.pinned {
    position: sticky;
    top: 0;
    z-index: 2;
    box-shadow: 0 0 0 0.5rem var(--night);
    scroll-margin-top: calc(-1 * var(--pinned-height));
  }
}

/* The poses, the bubbles and the captions tell the story without any movement. */
@media (prefers-reduced-motion: reduce) {
  main * { animation: none !important; transition: none !important; }
}
