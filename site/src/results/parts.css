.level-badge {
  padding: 0.1rem 0.55rem;
  border-radius: 1rem;
  background: color-mix(in srgb, var(--level) 12%, var(--card));
  color: var(--level);
  font-weight: 600;
  white-space: nowrap;
}
