/* The form is kept short, so that the wishes show below it, and on a phone the lesson's card above it. */
form.move { gap: 0.4rem; padding-block: 0.5rem; }

header { display: flex; flex-wrap: wrap; align-items: baseline; justify-content: space-between; gap: 0 1rem; }
header small, .obstacle { color: var(--soft); }

.things { display: grid; flex: 1; grid-template-columns: repeat(3, minmax(0, 1fr)); gap: 0.6rem; container-type: inline-size; }
.thing {
  display: grid;
  /* The picture shrinks to make room for the words. */
  grid-template-columns: minmax(0, 3.5rem) minmax(min-content, 1fr);
  align-content: center;
  align-items: center;
  gap: 0 0.6rem;
  padding: 0.3rem 0.7rem;
  border: 2px solid transparent;
  border-radius: 12px;
  background: var(--raised);
  text-align: start;
  white-space: normal;
}
.thing:hover { border-color: var(--faint); }
.thing[aria-pressed="true"] { border-color: var(--gold); background: #3d2f50; }
.thing :global(.keepsake) { width: 100%; height: auto; aspect-ratio: 1; transition: rotate 0.3s, scale 0.3s; }
.thing[aria-pressed="true"] :global(.keepsake) { rotate: -8deg; scale: 1.12; }
.wished :global(.keepsake) { border-radius: 50%; box-shadow: 0 0 0 3px var(--wish); }
.about { display: grid; min-width: 0; }
.thing small {
  grid-column: 1 / -1;
  max-height: 2lh;
  overflow-y: auto;
  color: var(--gold);
  font-size: 0.72rem;
  line-height: 1.25;
  scrollbar-width: thin;
}

.finish { display: flex; flex-wrap: wrap; align-items: center; justify-content: end; gap: 0.5rem 1rem; }
.finish label { display: flex; align-items: center; gap: 0.6rem; margin-inline-end: auto; white-space: nowrap; }
.finish input { width: 10rem; }
.finish button { min-width: 9rem; }

/* This goes by the cards' own room, which is as tight beside the map as it is on a phone. */
@container (max-width: 32rem) {
  .thing { display: flex; flex-direction: column; justify-content: start; gap: 0.1rem; padding: 0.4rem max(0.15rem, 3cqw - 0.4rem); }
  .thing :global(.keepsake) { width: 2.4rem; }
  .about { font-size: 0.85rem; }
  .about :global(.facts) { font-size: min(0.8rem, 3.9cqw); }
  .about :global(.facts > span) { white-space: normal; }
  .thing small { max-height: 4.2rem; }
}

@media (max-width: 36rem) {
  .things { gap: 0.35rem; }
  .finish label { width: 100%; }
  .obstacle { flex: 1; font-size: 0.85rem; line-height: 1.2; }
  .finish button { min-width: 7rem; }
}
