.lifelines { display: grid; grid-template-columns: fit-content(36%) minmax(0, 1fr); gap: 0 1rem; margin: 0; font-size: 0.85rem }
.line { display: grid; grid-column: 1 / -1; grid-template-columns: subgrid; align-items: center }
.label { min-width: 6rem; padding-block: 0.2rem; color: var(--muted-foreground); line-height: 1.15; overflow-wrap: anywhere }
.label small { white-space: nowrap }
.main .label { color: var(--foreground); font-weight: 700 }

.track, .years { position: relative }
.track { align-self: stretch; min-height: 1.75rem }
.main .track { background: color-mix(in srgb, var(--highlight) 30%, transparent) }
.track i { position: absolute; top: 50%; translate: 0 -50%; transition: left 0.3s, right 0.3s }
.track .grid { height: 100%; border-left: 1px solid var(--rule-line); transition: none }

.born, .died { height: 0.9rem; border-radius: 3px }
.born { background: color-mix(in srgb, var(--birth) 60%, transparent) }
.died { background: repeating-linear-gradient(135deg, color-mix(in srgb, var(--death) 45%, transparent) 0 2px, color-mix(in srgb, var(--death) 14%, transparent) 0 5px) }
.alive { height: 2px; background: var(--foreground) }
.runs-off-start { mask: linear-gradient(to right, transparent, black 2.5rem) }
.runs-off-end { mask: linear-gradient(to left, transparent, black 2.5rem) }

.mark { width: 0.7rem; height: 0.7rem; border: 1.5px solid var(--paper); border-radius: 50%; background: var(--kind) }
.track .mark { translate: -50% -50% }

.years { height: 1.3rem; color: var(--muted-foreground); font-size: 0.75rem; font-variant-numeric: tabular-nums }
.years span { position: absolute; translate: -50% 0 }

figcaption { display: flex; flex-wrap: wrap; grid-column: 1 / -1; justify-content: end; gap: 0.1rem 1rem; color: var(--muted-foreground); font-size: 0.75rem }
figcaption span { display: inline-flex; align-items: center; gap: 0.35rem }
figcaption :is(.born, .died, .alive) { width: 1.1rem }
figcaption .mark + .mark { margin-left: -0.4rem }
figcaption :is(.born, .died) { height: 0.65rem }

@media (prefers-reduced-motion) {
  .track i { transition: none }
}
