.comparison {
  display: grid;
  gap: 0.7rem;
  padding: 0.5rem 1.1rem 0.7rem;
  border: 1px solid var(--border);
  border-radius: var(--radius);
  background: var(--paper);
}

dl { display: block; margin: 0 }

.fact {
  display: grid;
  grid-template-columns: 6rem 1fr 1fr 9.5rem;
  align-items: baseline;
  gap: 0 1rem;
  padding: 0.3rem 0;
  border-bottom: 1px solid var(--rule-line);
  font-variant-numeric: tabular-nums;
}

dt { color: var(--muted-foreground); font-size: 0.85rem; text-wrap: balance }
dd { min-width: 0; margin: 0; overflow-wrap: anywhere }
.finding { color: var(--muted-foreground); font-size: 0.85rem; text-align: end }
.for { color: var(--birth); font-weight: 600 }
.against { color: var(--primary-text); font-weight: 600 }

@media (max-width: 40rem) {
  .comparison { padding-inline: 0.8rem }
  .fact { grid-template-columns: 1fr 1fr }
  .finding { grid-area: 1 / 2 }
  .left { grid-column: 1 }
}
