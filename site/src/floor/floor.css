.floor { position: relative; display: grid; align-items: start; gap: 0.3rem 0.8rem; }
.lanes { display: grid; gap: 0.6rem; min-width: 0; }
