.floor { display: grid; grid-template-columns: minmax(0, 1fr) 15rem; align-items: start; gap: 0.3rem 0.9rem; }
.lanes { position: relative; display: grid; gap: 0.6rem; }

@media (max-width: 72rem) {
  .floor { grid-template-columns: minmax(0, 1fr); }
}

/* Whatever takes the focus is scrolled clear of the bar that sticks to the top. */
.lanes :global(button), .floor :global([role="combobox"]) { scroll-margin-top: 11rem; }
