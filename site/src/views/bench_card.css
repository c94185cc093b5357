.summary { display: flex; align-items: center; justify-content: space-between; gap: 1rem }
.summary button { flex: none }

.tiles { display: grid; grid-template-columns: 1fr 1fr; gap: 0.75rem }

.tile {
  position: relative;
  display: flex;
  flex-direction: column;
  align-items: center;
  gap: 0.4rem;
  padding: 1rem 0.5rem 0.75rem;
  border: 1px solid var(--input);
  border-radius: var(--radius);
  font-weight: 600;
  cursor: pointer;
}

.tile:hover { background: var(--muted) }
.tile:has(:checked) { background: var(--selected); border-color: var(--ring); box-shadow: 0 0 0 1px var(--ring) }
.tile input { position: absolute; top: 0.6rem; left: 0.6rem; margin: 0 }
.tile :global(svg) { width: 5.5rem }

.drawer { display: grid; gap: 0.35rem }

/* MultiSelect highlights its first suggestion as the one that Enter adds. While NutDrawer holds
   Enter back, that would mislead, so only a suggestion under the pointer is lit. */
.unpicked :global([role="option"]:not(:hover)) { background: none }
