.kindling { display: grid; grid-template-columns: 1fr auto; align-content: center; align-items: center; gap: 0.5rem 1.5rem; }
.kindling .row { grid-area: 1 / 2 / 3; flex-direction: column-reverse; align-items: stretch; }
.outlook { min-height: 2.6rem; color: var(--soft); }

@media (max-width: 60rem) {
  .kindling { grid-template-columns: 1fr; }
  .kindling .row { grid-area: auto; flex-direction: row; justify-content: space-between; }
}
