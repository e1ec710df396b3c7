.masthead { display: flex; flex-wrap: wrap; align-items: center; gap: 0.2rem 0.9rem; padding: 0.6rem 0; }
h1 { width: 27rem; color: var(--gold); font-size: 1.6rem; outline: none; }

.lifetime { display: flex; flex: 1; flex-wrap: wrap; align-items: center; gap: 0.1rem 0.8rem; color: var(--soft); }
strong { color: var(--ink); }

.tools { display: flex; gap: 0.1rem; }

.beads { display: flex; gap: 4px; }
.beads span { width: 8px; height: 8px; border-radius: 50%; background: var(--line); transition: background 0.6s; }
.beads .spent { background: var(--ember); }
.beads .now { background: var(--ink); }
.beads .given-up { background: none; box-shadow: inset 0 0 0 1px var(--ember); }

@media (max-width: 60rem) {
  h1 { flex: 1; width: auto; font-size: 1.2rem; white-space: nowrap; }
  .lifetime { flex-basis: 100%; order: 1; justify-content: space-between; font-size: 0.85rem; }
  .beads { gap: 3px; }
  .beads span { width: 6px; height: 6px; }
}
