.caution { margin: 0; }
.assumptions { display: grid; grid-template-columns: repeat(auto-fill, minmax(min(23rem, 100%), 1fr)); gap: 1rem; }

h2 { margin: 0; font-size: 1.1rem; }
p, ul, button { margin: 0.6rem 0 0; }
.formula { padding: 0.5rem; border-radius: 8px; background: var(--selected); font-size: 0.85rem; text-align: center; }

ul { display: grid; grid-template-columns: 1fr 1fr; gap: 0.15rem 1.25rem; padding: 0; font-size: 0.8rem; list-style: none; }
li { display: flex; justify-content: space-between; gap: 0.4rem; margin: 0; white-space: nowrap; }
