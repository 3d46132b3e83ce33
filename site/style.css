@import "stet/look";

@palette { color: #1f3f77; gray: warm }

:root {
  --radius: 8px;
  --font-heading: "Iowan Old Style", Charter, Georgia, "Liberation Serif", serif;
  --typewriter: ui-monospace, Menlo, Consolas, "Liberation Mono", monospace;
  --desk: light-dark(#f6f1e7, #141210);
  --kraft: light-dark(#b99f72, #9a8460);
  --faint: light-dark(#c4baa8, #5a5348);
  --stamp: light-dark(#cc2936, #ff7079);
  --airmail: repeating-linear-gradient(135deg, #cc2936 0 12px, #fffdf8 12px 20px, #1f3f77 20px 32px, #fffdf8 32px 40px);
}

/* Each level has one color, wherever it appears. */
.level-zip { --level: light-dark(#0b7560, #4fd1b0); }
.level-prefix { --level: light-dark(#2160b8, #7db2ff); }
.level-region { --level: light-dark(#7445b0, #c0a0f5); }
.level-mixed { --level: light-dark(#a85308, #f5ab5e); }

html, body { background: var(--desk); }
body::before { content: ""; display: block; height: 6px; background: var(--airmail); }

.app { max-width: 96rem; margin-inline: auto; padding: 0 clamp(0.6rem, 2vw, 1.25rem) 1.5rem; }
.app > main { padding: 0; }

.masthead { display: flex; flex-wrap: wrap; align-items: center; gap: 0.5rem 0.8rem; padding-block: 0.8rem 0.5rem; }
.masthead > svg { width: 2.3rem; height: 2.3rem; color: var(--stamp); stroke-width: 1.5; }
.masthead hgroup { flex: 1 1 17rem; }
.masthead h1 { margin: 0; font-size: 1.65rem; line-height: 1.1; }
.masthead p { margin: 0; font-size: 0.85rem; }
.masthead strong { color: var(--stamp); }

.totals { display: flex; flex-wrap: wrap; gap: 0.3rem clamp(1.1rem, 3vw, 2.2rem); min-width: min(20rem, 100%); min-height: 2.4rem; margin: 0; }
.totals dt { color: var(--muted-foreground); font-size: 0.75rem; }
.totals dd { margin: 0; font-size: clamp(1.05rem, 2vw, 1.35rem); font-weight: 700; line-height: 1.2; font-variant-numeric: tabular-nums; }
.tenth { font-size: 0.68em; }

:is(.screen > header, .controls) button:not(.primary, .ghost, .link) { border: 1px solid var(--faint); }

.app [role="tablist"] { overflow-x: auto; }
.app [role="tabpanel"] { margin: 0; padding: 0; }
.app [role="tabpanel"] > :is(.alert, .empty) { margin-block: 1rem 0; }

/* Every screen but the floor is a heading with its buttons, and then a column of panels. */
.screen { display: grid; grid-template-columns: minmax(0, 1fr); gap: 1rem; padding-top: 1.1rem; }
.screen > header { display: flex; flex-wrap: wrap; align-items: center; gap: 0.5rem; }
.screen > header:not(:first-child) { margin-top: 0.8rem; }
.screen hgroup { flex: 1 1 22rem; }
.screen h2 { margin: 0; font-size: 1.4rem; }
.panel { --background: var(--card); min-width: 0; padding: 1rem; border: 1px solid var(--border); border-radius: var(--radius); background: var(--card); }
.panel > h3 { margin: 0 0 0.7rem; }

@media (prefers-reduced-motion: reduce) {
  .app * { transition: none !important; }
}

.unsaved { position: fixed; z-index: 10; inset: auto 1rem 1rem; width: fit-content; margin: 0 auto; box-shadow: 0 2px 12px rgb(0 0 0 / 0.25); }

.printed-warning { display: none; margin: 0; font-weight: 700; }

@media print {
  .printed-warning { display: block; }
  html, body { background: none; color-scheme: light; }
  body::before, .masthead, .unsaved, .app [role="tablist"] { display: none; }
}
