.editor { display: grid; grid-template-columns: repeat(auto-fit, minmax(min(22rem, 100%), 1fr)); align-items: start; gap: 1.25rem; }
/* The look's ellipsis stays where the box's edge was, and hides what's scrolled into view. */
textarea { field-sizing: fixed; height: max(16rem, 62vh); max-height: none; background: var(--card); font-family: var(--typewriter); white-space: pre; text-overflow: clip; }
.summary { margin: 0; font-size: 1.25rem; font-weight: 700; }

.skipped { border-color: var(--stamp); }
.skipped > button { margin-top: 0.7rem; }
.skipped h3 { color: var(--stamp); }
ul { display: grid; grid-template-columns: minmax(0, 1fr); gap: 0.5rem; max-height: 16rem; margin: 0; padding: 0; overflow-y: auto; list-style: none; }
strong { display: block; overflow: hidden; text-overflow: ellipsis; white-space: nowrap; }
strong, dt { color: var(--foreground); font-family: var(--typewriter); font-weight: 700; }
mark { font-family: var(--typewriter); font-weight: 700; white-space: pre-wrap; overflow-wrap: anywhere; }
li p, dd { margin: 0; color: var(--muted-foreground); }
dl { display: block; margin: 0; }
dd + dt { margin-top: 0.7rem; }
