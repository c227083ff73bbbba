h1 { overflow-wrap: anywhere }
.life { display: grid; grid-template-columns: minmax(0, 5fr) minmax(0, 6fr); align-items: start; gap: 1.5rem }
.beside { display: grid; grid-template-columns: minmax(0, 1fr); gap: 1.5rem }
section { display: grid; gap: 0.7rem }
h2 { margin: 0; font: 700 1.25rem var(--font-heading) }
p { margin: 0 }
.sheet { padding: 1rem 1.25rem; border: 1px solid var(--border); border-radius: var(--radius); background: var(--paper) }

.events { margin: 0; padding: 0; list-style: none; overflow-wrap: anywhere }

.events li {
  position: relative;
  margin: 0 0 0 0.4rem;
  padding: 0 0 1rem 1.3rem;
  border-left: 2px solid var(--rule-line);
  break-inside: avoid;
}

.events li:last-child { padding-bottom: 0; border-color: transparent }

/* The dot is filled for their own birth, marriage or death, and hollow for a relative's. */
.events li::before {
  content: "";
  position: absolute;
  top: 0.2rem;
  left: calc(-0.4rem - 1px);
  box-sizing: border-box;
  width: 0.8rem;
  height: 0.8rem;
  border: 2px solid var(--kind);
  border-radius: 50%;
  background: var(--paper);
}

.events .own::before { background: var(--kind) }
time { display: block; color: var(--kind); font-size: 0.8rem; font-weight: 700 }
.events p { font: 1.05rem/1.35 var(--font-heading) }
.events .note { color: var(--muted-foreground); font-size: 0.95rem; font-style: italic }
cite { color: var(--muted-foreground); font-size: 0.8rem; font-style: normal }

.undecided ul { display: grid; grid-template-columns: repeat(auto-fill, minmax(14rem, 1fr)); gap: 0.5rem 1rem; margin: 0; padding: 0; list-style: none }
.undecided li { display: grid; justify-items: start; line-height: 1.3 }
.undecided li :global(small) { color: var(--muted-foreground) }

@media (max-width: 56rem), print {
  .life { grid-template-columns: minmax(0, 1fr) }
}

@media print {
  .on-screen { display: none !important }
  .life { print-color-adjust: exact }
}
