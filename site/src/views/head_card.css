.heads { display: flex; flex-wrap: wrap; gap: 0.5rem }

label {
  flex: 1 1 7.5rem;
  display: flex;
  flex-direction: column;
  align-items: center;
  gap: 0.3rem;
  padding: 0.5rem 0.4rem;
  border: 1px solid var(--input);
  border-radius: var(--radius);
  cursor: pointer;
}

label:hover { background: var(--muted) }
label:has(:checked) { background: var(--selected); border-color: var(--ring); box-shadow: 0 0 0 1px var(--ring) }
label span { display: flex; align-items: center; gap: 0.35rem; font-size: 0.85rem; font-weight: 600 }
label :global(svg) { width: 4rem }
