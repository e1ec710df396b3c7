.facts { display: flex; flex-wrap: wrap; gap: 0 0.7rem; font-size: 0.8rem; }
.facts > span { display: inline-flex; align-items: center; gap: 0.25rem; white-space: nowrap; }
.catches { color: var(--cool); }
.gives { color: var(--ember); }
