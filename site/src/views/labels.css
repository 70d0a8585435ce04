.design-title { display: flex; align-items: center; gap: 0.6rem; }
.design-title p { margin: 0; font-size: 0.875rem; }

.design-title h2 {
  flex: none;
  margin: 0;
  padding: 0.15rem 0.75rem;
  border-radius: 1rem;
  background: var(--side);
  color: white;
  font-size: 1rem;
}

.pill {
  padding: 0.1em 0.55em;
  border-radius: 1em;
  background: color-mix(in srgb, var(--air) 60%, white);
  color: #26323b;
  font-variant-numeric: tabular-nums;
  white-space: nowrap;
}
