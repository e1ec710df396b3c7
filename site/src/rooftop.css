header { display: flex; align-items: center; justify-content: space-between; gap: 0.5rem; }

/* The button adds nothing to the heading's height, so the map doesn't shift when it goes. */
header > :global(button) { margin-block: -0.5rem; }
