p { margin: 0; }
.line { display: grid; grid-template-columns: 4.25rem minmax(0, 1fr); align-items: end; }
h3 { margin: 0; font-size: 0.875rem; }
.plot { position: relative; height: 4rem; margin-top: 0.6rem; }
