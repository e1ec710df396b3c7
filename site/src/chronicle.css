ul { margin: 0; padding: 0; list-style: none; }

.feats { display: grid; grid-template-columns: repeat(3, 1fr); gap: 0.5rem; }
.feats li {
  display: grid;
  align-content: start;
  justify-items: center;
  margin: 0;
  padding: 0.7rem 0.3rem;
  border: 1px dashed var(--line);
  border-radius: 12px;
  color: var(--soft);
  text-align: center;
}
.feats :global(svg) { width: 1.6rem; height: 1.6rem; margin-bottom: 0.3rem; }
.feats .done { border: 1px solid var(--gold); background: var(--raised); color: var(--gold); }

.entry { display: grid; grid-template-columns: 6rem 1fr; gap: 0.9rem; padding-top: 1rem; border-top: 1px solid var(--line); }
:is(.heirlooms, .granted) li { display: flex; align-items: center; gap: 0.4rem; margin: 0.2rem 0; }
:is(.heirlooms, .granted) :global(svg) { flex: none; width: 1.5rem; height: 1.5rem; }
.granted { color: var(--gold); }
.short, .lost { color: var(--soft); font-size: 0.85rem; }

@media (max-width: 36rem) {
  .entry { grid-template-columns: 3.5rem 1fr; gap: 0.5rem; }
}
