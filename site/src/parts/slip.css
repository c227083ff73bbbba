.slip {
  margin: 0;
  padding: 0.8rem 1.1rem 0.9rem 2.3rem;
  border: 1px solid var(--border);
  border-radius: 3px;
  /* The red line down the margin of a register's page. */
  background: linear-gradient(to right, transparent 1.4rem, var(--margin-line) 0 calc(1.4rem + 1px), transparent 0), var(--paper);
  box-shadow: 0 1px 2px #0001, 0 6px 14px -10px #0005;
  font-family: var(--font-heading);
  overflow-wrap: anywhere;
}

figcaption { display: flex; align-items: center; gap: 0.5rem; margin-bottom: 0.3rem; font: 0.8rem var(--font-sans) }
.source { display: flex; flex: 1; flex-wrap: wrap; justify-content: space-between; gap: 0 1rem }
button { flex: none; margin: -0.3rem -0.6rem -0.3rem 0 }

.kind { color: var(--kind); font-weight: 700; letter-spacing: 0.06em; text-transform: uppercase }
cite { color: var(--muted-foreground); font-style: normal }

.wording {
  margin: 0;
  font-size: 1.05rem;
  line-height: 1.6rem;
  background: repeating-linear-gradient(transparent 0 calc(1.6rem - 1px), var(--rule-line) 0 1.6rem);
}

a { color: inherit; text-decoration: none }
a:hover { text-decoration: underline }
mark { padding: 0.05em 0.2em; border-radius: 3px; background: var(--highlight); color: inherit; font-weight: 700 }
.note { margin: 0.45rem 0 0; color: var(--muted-foreground); font-size: 0.95rem; font-style: italic }
