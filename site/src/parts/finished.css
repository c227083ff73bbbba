.finished { display: grid; grid-template-columns: minmax(0, 1fr); justify-items: center; gap: 0.7rem; padding: 0.5rem 0 1.5rem; text-align: center }
.finished > :global(svg) { width: 2.5rem; height: 2.5rem; color: var(--birth) }
h1 { margin: 0; font-size: 1.8rem }
h2 { margin: 0 0 0.5rem; font: 700 1.25rem var(--font-heading) }
p { margin: 0 }
.row { justify-content: center }

.lives {
  justify-self: stretch;
  margin-top: 0.5rem;
  padding: 0.9rem 1.1rem;
  border: 1px solid var(--border);
  border-radius: var(--radius);
  background: var(--paper);
  text-align: start;
}
