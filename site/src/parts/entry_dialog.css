.amending { width: min(38rem, 100vw - 2rem); max-width: none }
h2 { overflow-wrap: anywhere }
.quoted { margin-bottom: 1rem; padding: 0.6rem 0.8rem; border: 1px solid var(--border); border-radius: 3px; background: var(--paper) }
.quoted p { margin: 0; color: var(--foreground); font: 1rem/1.4 var(--font-heading); overflow-wrap: anywhere }
.in-way { display: flex; align-items: center; justify-content: space-between; gap: 0.75rem; overflow-wrap: anywhere }
.in-way button { flex: none }
