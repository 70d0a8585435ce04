p { margin: 0.75rem 0 0; font-size: 0.875rem; }
.lower { color: var(--success); font-weight: 700; }
.all-days :global(tr:has(.chosen)) { --row-background: var(--selected); }
