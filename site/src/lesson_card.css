.lesson-card {
  display: flex;
  flex: 1;
  flex-direction: column;
  gap: 0.3rem;
  padding: 0.7rem 0.85rem;
  border-radius: 12px;
  background: var(--raised);
}
header { display: flex; flex-wrap: wrap; align-items: baseline; justify-content: space-between; gap: 0 0.75rem; }
small, .blurb { color: var(--soft); }
.blurb { font-family: var(--font-heading); font-size: 1rem; font-style: italic; line-height: 1.3; }
footer { display: flex; align-items: center; justify-content: space-between; gap: 0.75rem; margin-top: auto; }
footer button { flex: none; }
