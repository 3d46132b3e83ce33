.flight {
  --paper: #fffdf6;
  --edge: #7d6842;
  position: absolute;
  z-index: 3;
  width: 17px;
  height: 12px;
  margin: -6px -8px;
  border: 1px solid var(--edge);
  border-radius: 2px;
  /* Two diagonal lines make the envelope's flap. */
  background:
    linear-gradient(to top right, transparent 42%, var(--edge) 50%, transparent 58%) 0 0 / 50% 60% no-repeat,
    linear-gradient(to top left, transparent 42%, var(--edge) 50%, transparent 58%) 100% 0 / 50% 60% no-repeat,
    var(--paper);
  opacity: 0;
  pointer-events: none;
}
.followed { --paper: #cc2936; --edge: white; width: 26px; height: 18px; margin: -9px -13px; }

@media (prefers-reduced-motion: no-preference) {
  .flight { animation: fly 0.8s ease-in-out; }
}

@keyframes fly {
  0% { opacity: 0; translate: 0 0; }
  10%, 90% { opacity: 1; }
  50% { transform: translateY(-22px) rotate(14deg); }
  100% { opacity: 0; translate: var(--across) var(--down); }
}
