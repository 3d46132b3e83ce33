.levels { display: grid; grid-template-columns: repeat(auto-fit, minmax(10.5rem, 1fr)); gap: 0.8rem; }
.terms { display: grid; grid-template-columns: minmax(0, 1fr); align-content: start; gap: 0.6rem; background: color-mix(in srgb, var(--level) 7%, var(--card)); }
h3 { margin: 0; color: var(--level); font-size: 1.15rem; }
p { margin: 0; }
:is(.terms, .region) input { width: 100%; background-color: var(--card); }
.whole-codes { --gap: 0.3rem; }

.regions { display: grid; grid-template-columns: repeat(auto-fill, minmax(min(28rem, 100%), 1fr)); gap: 0.8rem 2rem; }
.regions > p { grid-column: 1 / -1; }
.region { display: grid; grid-template-columns: minmax(0, 1fr) minmax(0, 2fr) auto; align-items: start; gap: 0.5rem; }
.region button { margin-top: 1.55rem; }
