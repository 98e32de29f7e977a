.rack {
  display: grid;
  grid-template-columns: repeat(12, minmax(0, 1fr));
  gap: 0.4rem;
  padding: 0.75rem;
  border-radius: var(--radius);
  background: var(--muted);
  font-size: 0.75rem;
  print-color-adjust: exact;
}
.rack.small-rack { gap: 0.25rem; padding: 0.5rem }
.rack.dense { grid-template-columns: repeat(24, minmax(0, 1fr)); gap: 2px; font-size: 0 }

.well {
  display: grid;
  place-items: center;
  aspect-ratio: 1;
  border-radius: 50%;
  --fill: var(--kind, var(--muted-foreground));
  background: var(--fill);
  color: var(--background);
  font-weight: 600;
  font-variant-numeric: tabular-nums;
  line-height: 1;
}
.well.vacant { background: var(--background); box-shadow: inset 0 0 0 1px color-mix(in oklab, var(--muted-foreground) 40%, transparent); color: var(--muted-foreground); font-weight: 400 }
.well.shared { background: radial-gradient(closest-side, var(--fill) 66%, var(--background) 69% 81%, var(--fill) 84%) }
.well.faded { --fill: color-mix(in oklab, var(--kind) 22%, var(--muted)); color: var(--muted-foreground); font-weight: 400 }

/* A failed tube is a square that's crossed out, so that it can be told apart without color. */
.well.failed {
  --cross: transparent calc(50% - 1px), var(--destructive) 0 calc(50% + 1px), transparent 0;
  border-radius: 15%;
  background: linear-gradient(45deg, var(--cross)), linear-gradient(-45deg, var(--cross)), var(--background);
  box-shadow: inset 0 0 0 1.5px var(--destructive);
  color: var(--foreground);
}
.well.failed.faded { opacity: 0.4 }
.well.failed > span { padding: 0.1em; border-radius: 0.3em; background: var(--background) }
.dense .well.failed > span { display: none }

.legend { display: flex; flex-wrap: wrap; gap: 0.25rem 1rem; margin: 0; padding: 0; list-style: none; color: var(--muted-foreground); font-size: 0.8125rem }
.legend li { display: flex; align-items: center; gap: 0.375rem; margin: 0 }
.legend .well { width: 0.875rem; print-color-adjust: exact }

@media (max-width: 40rem) {
  .rack { gap: 0.2rem; padding: 0.5rem; font-size: 0.625rem }
}
