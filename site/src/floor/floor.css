.lanes { display: grid; gap: 0.6rem; min-width: 0; }
