.lane {
  --pile-width: clamp(1.24rem, 4.4vw - 2.3rem, 2rem);
  --well-height: clamp(3.6rem, 9vh, 6rem);
  display: grid;
  grid-template-columns: 10.2rem minmax(0, 1fr) 13.6rem;
  background: var(--card);
  border: 1px solid var(--border);
  border-radius: var(--radius);
  overflow: hidden;
  scroll-margin-block: 10rem 0.6rem;
}
.level-zip { --well-height: clamp(4.5rem, 13vh, 8.5rem); }
.level-prefix { --pile-width: clamp(2.5rem, 3.5vw, 3.6rem); }
.level-region, .level-mixed { --pile-width: min(5rem, 17vw); }

header {
  display: flex;
  flex-direction: column;
  padding: 0.6rem 0.75rem;
  background: color-mix(in srgb, var(--level) 11%, var(--card));
  font-size: 0.78rem;
  line-height: 1.4;
  transition: background 0.4s;
}
.unreached header { background: color-mix(in srgb, var(--level) 4%, var(--card)); }
header p { margin: 0; color: var(--muted-foreground); }
h2 { display: flex; justify-content: space-between; gap: 0.5rem; margin: 0 0 0.2rem; font-size: 1.05rem; color: var(--level); }
.rate { font-family: var(--font-sans); }
.minimum-key::after { content: ""; display: inline-block; width: 1.6rem; margin: 0 0 0.25em 0.5em; border-top: 1px dashed var(--foreground); }
header .leftovers { display: flex; align-items: center; gap: 0.15rem; margin-top: auto; font-size: 0.72rem; color: var(--foreground); }

.piles { display: flex; flex-wrap: wrap; align-content: center; align-items: start; gap: 0 clamp(0.3rem, 0.4vw, 0.5rem); padding: 0.3rem 0.7rem; }
.level-prefix .piles { column-gap: 0.8rem; }
.note { align-self: center; margin: 0; padding: 0.25rem; font-size: 0.8rem; color: var(--muted-foreground); grid-column: 1 / -1; }
.cluster { display: grid; max-width: 100%; }
.shelf { display: flex; flex-wrap: wrap; margin-inline: auto; }
.bracket, .name { overflow: hidden; font-size: 0.66rem; line-height: 1.4; text-align: center; text-overflow: ellipsis; white-space: nowrap; }
.bracket { border-top: 1px solid var(--faint); color: var(--muted-foreground); }

.pile { --paper: var(--kraft); display: grid; grid-template-columns: 100%; gap: 0; width: var(--pile-width); }
.pile.accepted { --paper: var(--level); }
.well { position: relative; height: var(--well-height); margin-top: 1rem; }
.outline, .mail { position: absolute; inset: auto 1px 0; border-radius: 2px 2px 0 0; }
.outline { background: color-mix(in srgb, var(--faint) 22%, transparent); }
.stage-trayed .outline { background: color-mix(in srgb, var(--level) 16%, transparent); }
.stage-trayed .outline::after, .stage-fallen .outline::after { position: absolute; inset: auto 0 0; font-size: 0.7rem; line-height: 1.2; text-align: center; }
.stage-trayed .outline::after { content: "✓"; color: var(--level); }
.stage-fallen .outline::after { content: "↓"; color: var(--muted-foreground); }
.mail {
  background: repeating-linear-gradient(to top, var(--paper) 0 3px, color-mix(in srgb, var(--paper) 55%, var(--card)) 3px 4px);
  transition: height 0.6s ease-in-out;
}
.stage-waiting .mail { min-height: 2px; }
/* A pile that's too tall for its lane has a break across it. */
.cut .mail::before { content: ""; position: absolute; inset: 18% -1px auto; height: 5px; background: var(--card); transform: skewY(-10deg); }
.count { position: absolute; z-index: 1; bottom: 100%; left: 50%; margin-bottom: 1px; translate: -50%; background: var(--card); font-size: 0.66rem; line-height: 1.1; white-space: nowrap; }
.accepted .count { color: var(--level); font-weight: 700; }
.minimum { position: absolute; inset-inline: 0; border-top: 1px dashed var(--foreground); }
.unreached .minimum { border-color: var(--faint); }
.unreached .name { color: var(--muted-foreground); }

.trays { display: grid; grid-template-columns: repeat(auto-fill, 3.95rem); align-content: center; gap: 0.3rem; padding: 0.5rem; border-inline-start: 1px dashed var(--border); }
.tray { position: relative; display: grid; grid-template-columns: 100%; gap: 0; }
.letters {
  height: 0.65rem;
  border-radius: 2px 2px 0 0;
  background: repeating-linear-gradient(100deg, var(--level) 0 1px, color-mix(in srgb, var(--level) 22%, var(--card)) 1px 4px);
  transition: width 0.6s 0.2s ease-out;
}
.tub {
  display: grid;
  grid-template-columns: 100%;
  align-content: center;
  height: 2.5rem;
  padding: 0 0.12rem;
  border: 1px dashed var(--faint);
  border-radius: 1px 1px 9px 9px;
  color: var(--muted-foreground);
  font-size: 0.66rem;
  line-height: 1.4;
  text-align: center;
  white-space: nowrap;
  transition: background 0.3s;
}
.filled .letters { min-width: 2px; }
.filled .tub { border: 1px solid var(--level); background: var(--level); color: var(--card); }
.tag { overflow: hidden; border-radius: 2px; background: var(--card); color: var(--foreground); font-weight: 700; text-overflow: ellipsis; }

.pin { position: absolute; z-index: 2; top: calc(100% - 1.2rem); left: 50%; display: grid; place-items: center; width: 1.15rem; height: 1.15rem; translate: -50%; border-radius: 50%; background: var(--stamp); color: var(--card); box-shadow: 0 0 0 1.5px var(--card); }
.pin :global(svg) { width: 0.8rem; height: 0.8rem; }
.tray .pin { top: -0.15rem; left: calc(100% - 0.4rem); }
.pinned .name { border-radius: 0 0 3px 3px; background: var(--stamp); color: var(--card); font-weight: 700; }
/* A low pile's count moves up, to clear the pin. */
.pinned .count { bottom: max(100%, 1.3rem); }

@media (max-width: 56rem) {
  .lane { grid-template-columns: minmax(0, 1fr); }
  header { flex-flow: row wrap; align-items: center; gap: 0 0.8rem; }
  h2 { width: 100%; }
  .trays { border-inline-start: 0; border-top: 1px dashed var(--border); }
}
