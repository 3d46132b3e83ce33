.statement { display: grid; grid-template-columns: repeat(auto-fit, minmax(min(28rem, 100%), 1fr)); align-items: center; gap: 1rem 2.5rem; }
.bill p, .bill small { margin: 0; color: var(--muted-foreground); }
.bill strong { font: 700 clamp(2rem, 5vw, 3rem) / 1.25 var(--font-heading); }
.shares { display: flex; gap: 2px; height: 1.4rem; margin-top: 1rem; border-radius: 4px; overflow: hidden; }
.shares span { min-width: 2px; background: var(--level); }
.addressee { display: block; max-width: 24rem; overflow-wrap: anywhere; }

@media screen {
  .addressee { max-height: 4lh; overflow-y: auto; }
}
