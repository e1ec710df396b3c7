.board {
  position: relative;
  width: var(--nest-width);
  margin: 0 auto;
  aspect-ratio: 1;
  container-type: inline-size;
  user-select: none;
}
.weave { position: absolute; inset: 0; width: 100%; height: 100%; }

line { stroke: #7b5a48; stroke-width: 0.7; transition: stroke 0.3s; }
line.hot { stroke: var(--ember); stroke-width: 1.1; }

.place, .piece, .jar, .loose { position: absolute; width: 15.4%; height: 15.4%; border-radius: 50%; translate: -50% -50%; }

.place {
  display: grid;
  place-items: center;
  padding: 0;
  border: 0.3cqw dashed #7b5a48;
  background: #20141c;
  color: #c9a58f;
  font-size: max(0.65rem, 2.2cqw);
}
.place:hover, .place:focus-visible, .jar:hover, .jar:focus-visible { outline: 2px solid var(--ink); outline-offset: 2px; }
.place.filled { cursor: grab; touch-action: none; }
.holding .place { border-color: var(--gold); }

.jar { display: grid; place-items: center; padding: 0; background: none; cursor: grab; touch-action: none; }
.jar[aria-pressed="true"] { background: var(--raised); box-shadow: 0 0 0 0.5cqw var(--ink); }
.jar :global(.jar-icon), .loose :global(.thing-icon) { width: 12cqw; height: 12cqw; }
.count {
  position: absolute;
  bottom: -1cqw;
  left: -1cqw;
  min-width: 1.5em;
  border-radius: 1em;
  background: var(--gold);
  color: var(--night);
  font-size: max(0.8rem, 3cqw);
  font-weight: 700;
  line-height: 1.5;
  text-align: center;
}
.loose { z-index: 1; display: grid; place-items: center; pointer-events: none; }

.piece {
  display: grid;
  place-items: center;
  border: 0.45cqw solid var(--ember);
  background: radial-gradient(#3a1c22 45%, #8a3220);
  pointer-events: none;
  transition: left 0.25s, top 0.25s, scale 0.2s, border-color 0.3s;
}
.piece.spared { border-color: var(--cool); border-style: double; border-width: 0.8cqw; background: #173a45; }
.piece.wished { outline: 0.9cqw solid var(--wish); outline-offset: 0.3cqw; }
.piece.held { z-index: 1; scale: 1.14; box-shadow: 0 0 0 0.5cqw var(--ink), 0 1.5cqw 3cqw #000; }
.piece.dragged { transition: scale 0.2s, border-color 0.3s; }
.piece :global(.thing-icon) { width: 9.6cqw; height: 9.6cqw; }

.tags, .numbers { position: absolute; display: flex; }

/* The tags keep to one row, and overlap once there are too many for it. */
.tags { top: -1cqw; left: 0; display: grid; grid-auto-flow: column; grid-auto-columns: minmax(0, max-content); width: 13cqw; }
.tags span {
  display: grid;
  width: max-content;
  padding: 0.55cqw;
  border-radius: 50%;
  background: var(--gold);
  box-shadow: 0 0 0 1px var(--night);
  color: var(--night);
}
.spared .tags span { background: var(--cool); }
.tags :global(svg) { width: max(10px, 2.6cqw); height: max(10px, 2.6cqw); }

.numbers {
  bottom: -1.6cqw;
  gap: 0.8cqw;
  padding: 0 0.9cqw;
  border-radius: 2cqw;
  background: var(--night);
  font-size: max(0.65rem, 2.2cqw);
  font-weight: 600;
  line-height: 1.45;
}
.numbers span { display: flex; align-items: center; gap: 0.2cqw; }
.numbers :global(svg) { width: 0.9em; height: 0.9em; }
.spared .exposure { color: var(--cool); }
.output { color: var(--ember); }
