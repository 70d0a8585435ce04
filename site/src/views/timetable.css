p { margin: 0.75rem 0 0; font-size: 0.875rem; }
.timetable :global(tr:has(.now)) { --row-background: var(--selected); }
