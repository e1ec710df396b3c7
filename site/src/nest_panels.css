.gauge { display: grid; width: 100%; gap: 0.4rem; }
.track { position: relative; height: 12px; border-radius: 6px; background: var(--night); }
.level { height: 100%; border-radius: 6px; background: #7b8fd8; transition: width 0.35s; }
.enough .level { background: linear-gradient(90deg, #d9452b, var(--ember), var(--gold)); }
.mark { position: absolute; top: -4px; bottom: -4px; width: 3px; border-radius: 2px; background: var(--ink); }

.keepsake-card, .fire-rules { flex: 1; min-height: 9.5rem; margin: 0; border-radius: 12px; background: var(--raised); }

.keepsake-card {
  display: grid;
  grid-template-columns: 3rem 1fr;
  align-content: space-between;
  align-items: center;
  gap: 0.3rem 0.7rem;
  padding: 0.7rem 0.85rem;
}
.keepsake-card p, .keepsake-card button { grid-column: 1 / -1; }

.fire-rules { display: grid; align-content: center; gap: 0.3rem; padding: 0.7rem 0.7rem 0.7rem 1.7rem; color: var(--soft); font-size: 0.82rem; }
.fire-rules li { margin: 0; }
b { color: var(--cool); }

/* In one column, these go next to the nest and not below the map. */
@media (max-width: 60rem) {
  .keepsake-card, .fire-rules { order: -1; }
}
