aside { display: grid; gap: 0.9rem; padding-bottom: 1.5rem; font-size: 0.9rem; overflow-wrap: anywhere }
aside > button { justify-self: start }

.progress { display: grid; grid-template-columns: repeat(3, 1fr); margin: 0.2rem 0 0; text-align: center }
.progress div { display: flex; flex-direction: column-reverse }
.progress div + div { border-left: 1px solid var(--border) }
.progress dd { margin: 0; font: 700 1.6rem/1.15 var(--font-heading); font-variant-numeric: lining-nums }
.progress dt { color: var(--muted-foreground); font-size: 0.8rem }

section { display: grid; gap: 0.4rem }
.introduction, .changes { padding: 0.8rem 1rem; border-radius: var(--radius); background: color-mix(in srgb, var(--highlight) 35%, var(--paper)) }
h2 { margin: 0; font: 700 1.15rem/1.2 var(--font-heading) }
h3 { margin: 0.3rem 0 0; color: var(--muted-foreground); font: 700 0.72rem var(--font-sans); letter-spacing: 0.06em; text-transform: uppercase }
p { margin: 0 }

ul { display: grid; gap: 0.4rem; margin: 0; padding: 0; list-style: none }
li { display: grid; justify-items: start; line-height: 1.3 }
li :global(small), .more { color: var(--muted-foreground) }
li .reason { color: var(--primary-text); font-weight: 600 }

.years { font-variant-numeric: tabular-nums }
del { color: var(--muted-foreground) }
ins { color: var(--birth); font-weight: 700; text-decoration: none }
