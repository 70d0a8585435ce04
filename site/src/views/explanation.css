.explanation { width: min(42rem, 100vw - 1rem); max-width: none; --layer: light-dark(#d8dbe0, #565b63); }
header { display: flex; align-items: center; justify-content: space-between; }
h2 { margin: 0; font-size: 1.4rem; }
.choices button[aria-pressed="true"] { background: var(--side); color: white; }
.plot { position: relative; height: 9.5rem; }

.layer { fill: var(--layer); }
.layer-0 { --layer: #f29c6b; }
.layer-1 { --layer: #6672b8; }
.layer-2 { --layer: #6cc0d8; }
.layer-3 { --layer: #cf86c4; }
.layer-4 { --layer: #a3bf5e; }
.layer-5 { --layer: #b5916b; }

ol { margin: 0; padding: 0; list-style: none; }
li { margin: 0; padding: 0.45rem 0; border-top: 1px solid var(--border); }
.cause { display: grid; grid-template-columns: 0.9rem 1fr auto; gap: 0.6rem; }
.cause::before { content: ""; height: 0.9rem; margin-top: 0.2rem; border-radius: 4px; background: var(--layer); }
.cause p, .gap { margin: 0; color: var(--muted-foreground); font-size: 0.85rem; }
.gap { padding-left: 1.5rem; font-style: italic; }
.part { font-weight: 700; font-variant-numeric: tabular-nums; }
