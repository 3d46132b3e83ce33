.controls {
  position: sticky;
  top: 0;
  z-index: 5;
  display: grid;
  grid-column: 1 / -1;
  grid-template-columns: minmax(0, 1fr) auto;
  align-items: center;
  gap: 0.3rem 1.5rem;
  padding-block: 0.6rem 0.3rem;
  background: var(--desk);
}
.caption { grid-row: span 2; }
h2 { margin: 0 0 0.15rem; font-size: 1.4rem; color: var(--level); overflow-wrap: anywhere; }
p { margin: 0; }

.buttons { display: flex; gap: 0.35rem; }
/* These keep their widths as their words change, so that they stay under the pointer. */
.primary { min-width: 8.5rem; }
.by-level { min-width: 6.5rem; }
.play { min-width: 6rem; }

.progress { display: grid; grid-template-columns: minmax(0, 1fr) 15.5rem; align-items: center; gap: 0.5rem; }
.progress input { width: 100%; min-height: 0; height: 1.2rem; margin: 0; }
.progress p { color: var(--muted-foreground); font-size: 0.78rem; text-align: end; font-variant-numeric: tabular-nums; }

@media (max-width: 56rem) {
  .controls { grid-template-columns: minmax(0, 1fr); }
  .caption { min-height: 4rem; font-size: 0.82rem; }
  h2 { font-size: 1.1rem; }
}

@media (max-width: 34rem) {
  .buttons { gap: 0.2rem; }
  .buttons button { min-width: 0; padding-inline: 0.2rem; font-size: 0.78rem; gap: 0.2rem; }
  .buttons .icon { width: 1.9rem; }
  .primary { flex: 3 1 0; }
  .by-level, .play { flex: 2 1 0; }
  .progress { grid-template-columns: minmax(0, 1fr) 14rem; }
}

@media (max-height: 32rem) {
  .controls { position: static; }
}
