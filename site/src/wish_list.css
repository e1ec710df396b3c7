section.wishes { flex-direction: row; gap: 0.4rem; padding: 0.4rem; }

.wish {
  display: grid;
  flex: 1 1 0;
  grid-template-columns: 2.6rem minmax(0, 1fr);
  align-content: start;
  align-items: center;
  justify-items: start;
  gap: 0 0.5rem;
  min-width: 0;
  padding: 0.2rem 0.4rem;
  border: 2px solid transparent;
  border-radius: 12px;
  background: var(--raised);
  line-height: 1.2;
  text-align: start;
  white-space: normal;
}
button.wish:hover { border-color: var(--faint); }
button.wish[aria-pressed="true"] { border-color: var(--wish); background: #432a55; }
.wish :global(.guest-icon) { grid-row: 1 / 4; width: 100%; height: auto; }
small { color: var(--soft); font-size: 0.72rem; line-height: 1.2; }
.promised .state { color: var(--cool); font-weight: 600; }
.content { background: none; }
.content strong { color: var(--gold); }

.jar { position: relative; display: grid; align-content: center; justify-items: center; padding: 0 0.3rem; white-space: nowrap; }
.jar :global(.jar-icon) { width: 2.2rem; height: 2.2rem; }
.jar small { color: var(--ink); }

@media (max-width: 36rem) {
  section.wishes { gap: 0.25rem; padding: 0.25rem; }
  .wish { grid-template-columns: 1.4rem minmax(0, 1fr); gap: 0 0.2rem; padding: 0.15rem 0.2rem; font-size: 0.8rem; }
  .wish :global(.guest-icon) { grid-area: 2 / 1; }
  .jar { padding: 0; }
  small { grid-column: 1 / -1; font-size: 0.68rem; }

  /* There's room for two lines, so that Undo doesn't move as the nest changes. */
  :global(.nesting) .state { min-height: 2.4em; }
}
