main {
  display: flex;
  flex-direction: column;
  gap: 0.75rem;
  max-width: 92rem;
  margin: 0 auto;
  padding: 1rem clamp(0.5rem, 2vw, 1.5rem) 3rem;
}

header { display: flex; flex-wrap: wrap; justify-content: space-between; gap: 0.75rem 1.5rem; }
h1 { margin: 0; font-size: 1.85rem; font-weight: 800; }
hgroup p { margin: 0.2rem 0 0; font-size: 0.875rem; }

.topics :global([role="tab"]) { font: 700 1.05rem var(--font-heading); }
.topic { display: flex; flex-direction: column; gap: 1rem; min-height: 36rem; margin: 0; padding: 0.25rem 0 0; }

@media (max-width: 800px) {
  .topics { flex-wrap: wrap; gap: 0 0.9rem; }
  .topics :global([role="tab"]) { font-size: 0.85rem; }
}
