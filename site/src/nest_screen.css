.kindling { display: grid; grid-template-columns: 1fr auto; align-content: center; align-items: center; gap: 0.5rem 1.5rem; }
.kindling .row { display: grid; grid-area: 1 / 2 / 3; grid-template-columns: auto auto; gap: 0.5rem; }
.kindling .primary { grid-area: 1 / 1 / 2 / 3; }
.outlook { min-height: 2.6rem; color: var(--soft); }

@media (max-width: 60rem) {
  .kindling { grid-template-columns: 1fr; }
  .kindling .row { display: flex; grid-area: auto; justify-content: end; }
  .kindling .ghost { margin-inline-end: auto; }
}
