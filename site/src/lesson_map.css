.map { position: relative; height: clamp(25rem, 100dvh - 22.5rem, 32rem); }

.links { position: absolute; inset: 0; width: 100%; height: 100%; }
line { stroke: var(--line); stroke-width: 1.5; vector-effect: non-scaling-stroke; }
line.route { stroke: var(--soft); }
line.whole { stroke: var(--gold); }
line.kept { stroke: var(--cool); }

.lesson {
  position: absolute;
  display: grid;
  justify-items: center;
  gap: 4px;
  width: 20%;
  padding: 0;
  translate: -50% -19px;
  background: none;
  color: var(--soft);
}

.title {
  position: relative;
  padding: 0 2px;
  border-radius: 4px;
  background: var(--panel);
  font-size: min(0.72rem, 2.9vw);
  line-height: 1.2;
  white-space: nowrap;
}

.disc {
  display: grid;
  place-items: center;
  width: 38px;
  height: 38px;
  border: 1.5px solid var(--line);
  border-radius: 50%;
  background: var(--panel);
  color: var(--faint);
  transition: background 0.4s, box-shadow 0.2s, scale 0.2s;
}
.disc :global(svg) { width: 19px; height: 19px; }

.lesson:hover .disc { scale: 1.1; }
.lesson.route, .lesson:not(.distant, .unknown) { color: var(--ink); }
.route .disc { border-color: var(--soft); }
.ready .disc { border-color: var(--gold); color: var(--gold); }
.whole .disc { border-color: var(--gold); background: var(--gold); color: var(--night); }
.kept .disc { border-color: var(--cool); background: var(--cool); color: var(--night); }
.kept_in_part .disc { border: 2px dashed var(--cool); background: #1d4c55; color: var(--cool); }
.lost .disc { border-color: var(--ember); background: #4a2028; color: var(--ember); }
.lost .title { text-decoration: line-through var(--ember); }
.fragment .disc { border: 2px dashed var(--ghost); background: #3c3575; color: var(--ghost); }
[aria-pressed="true"] .disc { box-shadow: 0 0 0 2px var(--panel), 0 0 0 4px var(--ink); }
.wished .disc { outline: 3px solid var(--wish); outline-offset: 2px; }
.wished[aria-pressed="true"] .disc { outline-offset: 4px; }
.wished .title { color: var(--wish); font-weight: 600; }
.playing .disc { scale: 1.2; background: #fff4d0; box-shadow: 0 0 18px 6px var(--ember); }
.missing .disc { border: 2px dashed var(--ember); color: var(--ember); box-shadow: 0 0 14px 1px var(--ember); }

.holders { position: absolute; top: -6px; left: calc(50% + 11px); display: grid; }
.holders :global(svg) { width: 24px; height: 24px; filter: drop-shadow(0 0 2px var(--night)); }
.wished .holders :global(svg) { border-radius: 12px; background: var(--night); box-shadow: 0 0 0 2px var(--wish); }
.more {
  margin-top: 2px;
  padding: 0 3px;
  border-radius: 8px;
  background: var(--line);
  color: var(--ink);
  font-size: 0.72rem;
  font-weight: 600;
  line-height: 16px;
  text-align: center;
}

.legend {
  display: flex;
  flex-wrap: wrap;
  justify-content: center;
  gap: 0.2rem 0.8rem;
  margin: 0;
  padding: 0;
  list-style: none;
  color: var(--soft);
  font-size: 0.72rem;
}
.legend li { display: flex; align-items: center; gap: 0.3rem; }
.legend .disc { width: 11px; height: 11px; }
