.sheet { display: grid; grid-template-columns: repeat(auto-fill, minmax(min(19rem, 100%), 1fr)); gap: 0.9rem; }
.tray-label {
  display: grid;
  grid-template-columns: minmax(0, 1fr) auto;
  border: 1px solid var(--faint);
  border-radius: 4px;
  background: var(--card);
  font: 0.8rem / 1.5 var(--typewriter);
  overflow: hidden;
  break-inside: avoid;
}
.tray-label > * { margin: 0; padding: 0.3rem 0.7rem; }
.level, .serial { background: var(--level); color: var(--card); font-weight: 700; }
.serial, .right { text-align: end; }
.tray-label h3 { grid-column: 1 / -1; padding-block: 0.6rem 0; font: 700 2.3rem / 1 var(--typewriter); overflow-wrap: anywhere; }
.foot { border-top: 1px dashed var(--faint); font-weight: 700; }
.tray-label .made-up { grid-column: 1 / -1; padding-top: 0; color: var(--stamp); font-weight: 700; }

@media print {
  .screen > header { display: none; }
  .sheet { grid-template-columns: 1fr 1fr; }
  .tray-label { border-color: black; background: white; color: black; }
  .level, .serial { border-bottom: 2px solid black; background: none; color: black; }
  .tray-label .made-up { color: black; }
}
