.amended {
  margin-top: 0.45rem;
  padding-left: 0.6rem;
  border-left: 2px solid var(--margin-line);
  font: 0.85rem/1.4 var(--font-sans);
  overflow-wrap: anywhere;
}
