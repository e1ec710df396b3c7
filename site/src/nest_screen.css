.kindling { display: grid; grid-template-columns: 1fr auto; align-content: center; align-items: center; gap: 0.5rem 1.5rem; }
.kindling .row { display: grid; grid-area: 1 / 2 / 3; grid-template-columns: auto auto; gap: 0.5rem; }
.kindling .primary { grid-area: 1 / 1 / 2 / 3; }
.outlook { min-height: 2.6rem; color: var(--soft); }

/* A notice lies over the outlook, so that it covers nothing that can be pressed, and nothing shifts. */
.messages { display: grid; scroll-margin-block: 0.5rem; }
.messages p { grid-area: 1 / 1; }
.notice {
  display: grid;
  align-items: center;
  padding: 0 0.6rem;
  border-inline-start: 4px solid var(--ember);
  border-radius: 6px;
  background: #4a2028;
  line-height: 1.25;
  animation: flare 0.6s;
}
@keyframes flare { from { background: #8a3220; } }

@media (max-width: 60rem) {
  .kindling { grid-template-columns: 1fr; }
  .kindling .row { display: flex; grid-area: auto; justify-content: end; }
  .kindling .ghost { margin-inline-end: auto; }
}
