.envelope {
  display: grid;
  grid-template-columns: minmax(0, 1fr) auto;
  align-content: start;
  min-height: 9.5rem;
  padding: 0.55rem 0.65rem;
  border: 5px solid transparent;
  border-radius: 4px;
  background: linear-gradient(var(--card) 0 0) padding-box, var(--airmail) border-box;
  box-shadow: 0 3px 10px rgb(40 25 0 / 0.18);
  font-family: var(--typewriter);
  font-size: 0.78rem;
  rotate: -1deg;
}
.sender { color: var(--muted-foreground); }
.stamp { display: grid; place-items: center; width: 4.2rem; height: 2.6rem; border: 1px dashed var(--faint); color: var(--muted-foreground); font-size: 0.68rem; line-height: 1.2; text-align: center; }
.paid { border: 3px dotted var(--card); background: var(--level); color: var(--card); font-size: 0.8rem; font-weight: 700; }
p { display: grid; grid-column: 1 / -1; margin: 0.3rem 0 0 1.2rem; line-height: 1.3; overflow-wrap: anywhere; }
/* A spreadsheet's row can have any number of cells, so the address scrolls above the ZIP code. */
.address { display: grid; max-height: 6lh; overflow-y: auto; }
strong { font-size: 1.6rem; letter-spacing: 0.12em; }

@media (prefers-reduced-motion: no-preference) {
  .paid { animation: stamp 0.35s ease-in; }
}
@keyframes stamp { from { opacity: 0; scale: 2.2; rotate: -14deg; } }
