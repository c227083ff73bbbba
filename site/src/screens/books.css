.wording { font: 1rem/1.4 var(--font-heading); overflow-wrap: anywhere }
.wording :global(a) { font-weight: 700 }
.wording i { color: var(--muted-foreground) }
.amend { display: flex; justify-content: end; gap: 0.4rem; padding-inline: 0.25rem }
