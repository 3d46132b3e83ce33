.picker { display: grid; grid-template-columns: minmax(0, 1fr); gap: 0.8rem; }
p { margin: 0; }
.choices { display: grid; grid-template-columns: repeat(auto-fit, minmax(min(11rem, 100%), 1fr)); gap: 0.8rem; }
select { width: 100%; min-width: 0; text-overflow: ellipsis; }

.cell, .picker :global(th) { max-width: 14rem; overflow: hidden; text-overflow: ellipsis; white-space: nowrap; }
.cell { display: block; color: var(--muted-foreground); }
.chosen { color: var(--foreground); font-weight: 700; }
