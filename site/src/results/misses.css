.misses { display: grid; grid-template-columns: minmax(0, 1fr); gap: 0.75rem; }
label { width: 16rem; }
.explanation { max-width: 46rem; margin: 0; }
.gauge { display: inline-flex; align-items: center; gap: 0.6rem; }
.track { display: flex; width: clamp(3rem, 10vw, 10rem); height: 0.7rem; border-right: 2px solid var(--foreground); background: color-mix(in srgb, var(--faint) 35%, transparent); }
.track span { background: var(--level); }
