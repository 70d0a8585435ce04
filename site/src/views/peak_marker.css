/* Neighboring buttons overlap. So every dot lies above all the buttons, and its middle above all the
   dots. A `translate` or a `z-index` on the button itself would undo that. */
.peak {
  position: absolute;
  display: grid;
  place-items: center;
  width: 1.125rem;
  height: 1.125rem;
  min-width: 0;
  min-height: 0;
  margin: calc(1.125rem / -2);
  padding: 0;
  border-radius: 50%;
  background: none;
  cursor: pointer;
}

.peak::before {
  content: "";
  z-index: 1;
  width: 0.7rem;
  height: 0.7rem;
  border: 1.5px solid var(--foreground);
  border-radius: 50%;
  background: var(--air);
  transition: scale 0.1s;
}

.peak::after { content: ""; position: absolute; z-index: 2; width: 5px; height: 5px; border-radius: 50%; }
.peak:hover::before { scale: 1.5; }
span { position: absolute; bottom: 90%; padding: 0 2px; border-radius: 3px; background: var(--card); font-size: 0.72rem; font-weight: 700; line-height: 1.1; }
