.desk {
  display: grid;
  grid-template-columns: minmax(0, 1fr) 18.5rem;
  align-items: start;
  gap: 2rem;
  width: 100%;
  max-width: 74.5rem;
  margin-inline: auto;
  padding: 1.25rem 1.75rem 0;
}

/* It fills the window, so that the buttons stay in one place from each question to the next. */
.question {
  display: flex;
  flex-direction: column;
  gap: 0.9rem;
  min-height: min(calc(100dvh - var(--look-bars) - 1.25rem), 50rem);
}

.question > header { display: grid; gap: 0.4rem }
h1 { margin: 0; font-size: 1.8rem; overflow-wrap: anywhere }
.why { display: flex; flex-wrap: wrap; align-items: center; gap: 0.25rem 0.6rem; margin: 0; color: var(--muted-foreground) }
.alert { display: grid; justify-items: start; gap: 0.2rem; margin: 0 }
.slips { display: grid; grid-template-columns: repeat(2, minmax(0, 1fr)); gap: 1rem }

.verdicts {
  position: sticky;
  bottom: 0;
  display: grid;
  grid-template-columns: repeat(4, auto);
  gap: 0.5rem 0.75rem;
  margin-top: auto;
  padding: 0.75rem 0 1rem;
  background: linear-gradient(transparent, var(--background) 0.6rem);
}

/* Its length mustn't change the buttons' widths. */
.family { grid-column: 1 / -1; contain: inline-size; margin: 0; color: var(--muted-foreground); overflow-wrap: anywhere }
.family strong { color: var(--foreground) }
.verdicts .choice { min-height: 2.9rem; font-size: 1rem; white-space: normal }
.verdicts .choice:not(.primary) { border: 1px solid var(--input) }

@media (max-width: 70rem) {
  .verdicts { gap: 0.4rem }
  .verdicts .choice { padding-inline: 0.4rem; font-size: 0.9rem }
}

@media (max-width: 62rem) {
  .desk { grid-template-columns: minmax(0, 1fr); gap: 1rem }
}

/* The nav is along the bottom of a phone, even on its side, and the buttons sit on top of it. */
@media (max-width: 48rem) {
  .verdicts { bottom: calc(3.5rem + env(safe-area-inset-bottom)); padding-bottom: 0.5rem }
  .family { font-size: 0.85rem; line-height: 1.3 }
}

@media (max-width: 40rem) {
  .desk { padding: 1rem 1rem 0 }
  h1 { font-size: 1.4rem }
  .slips { grid-template-columns: minmax(0, 1fr); gap: 0.6rem }
  .verdicts { grid-template-columns: repeat(2, auto) }
}
