.pair { display: grid; justify-items: start; line-height: 1.3 }
.pair :global(small) { color: var(--muted-foreground); font-weight: 400 }
