.following { position: sticky; top: 6rem; display: grid; grid-template-columns: minmax(0, 1fr); gap: 0.5rem; }
h2 { display: flex; align-items: center; gap: 0.35rem; margin: 0; font-size: 1.1rem; }
h2 :global(svg) { color: var(--stamp); }
p { margin: 0; }
.match { display: block; max-width: min(24rem, 80vw); overflow: hidden; text-overflow: ellipsis; }
.hint { margin-top: -0.25rem; color: var(--muted-foreground); font-size: 0.78rem; }

.journey { margin: 0.5rem 0 0; padding: 0; list-style: none; font-size: 0.84rem; overflow-wrap: anywhere; }
li { position: relative; margin: 0 0 0 6px; padding: 0 0 0.8rem 1rem; border-left: 2px solid var(--faint); }
li:last-child { border-left-style: dotted; }
li.accepted { border-color: transparent; }
li::before { content: ""; position: absolute; top: 0; left: -8px; width: 14px; height: 14px; border: 2px solid var(--level); border-radius: 50%; background: var(--desk); }
li.accepted::before { background: var(--level); }
h3 { margin: 0 0 0.2rem; color: var(--level); font: 700 0.88rem/14px var(--font-sans); }
.outcome { font-weight: 600; }

@media (max-width: 72rem) {
  .following { position: static; max-width: 24rem; margin-top: 1rem; }
}
