.legend, ul { display: flex; flex-wrap: wrap; align-items: center; gap: 0.25rem 1rem; }
.legend { padding: 0 0.75rem; font-size: 0.875rem; }
ul { flex: 1 1 auto; margin: 0; padding: 0; list-style: none; }
li { display: flex; align-items: center; gap: 0.35rem; margin: 0; }
li::before { content: ""; width: 0.9rem; height: 0.9rem; border-radius: 4px; background: var(--air); }
.thresholds { flex: 0 1 15rem; }
