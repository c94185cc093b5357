.fate {
  margin-inline: -0.4rem;
  padding: 0.25rem 0.4rem;
  border-radius: 6px;
  text-align: start;
  white-space: normal;
  text-decoration: underline dotted;
  text-underline-offset: 0.2em;
  cursor: pointer;
}

.fate:hover { background: var(--secondary) }
.fate[aria-pressed=true] { background: var(--destructive-soft); color: var(--destructive); text-decoration: none }
