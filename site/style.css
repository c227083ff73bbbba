@import "stet/look";

/* Oxblood ink on old paper. The build works out the other colors from this one. */
@palette { color: #8a2f2b; gray: warm; buttons: ink }

:root {
  --radius: 6px;
  --font-heading: "Iowan Old Style", "Palatino Linotype", Palatino, Georgia, "Liberation Serif", serif;
  --background: light-dark(#f6f1e7, #1a1714);
  --paper: light-dark(#fffdf6, #26211c);
  --secondary: light-dark(#efe8d8, #2f2923);
  --rule-line: light-dark(#e9e1cf, #37302a);
  --margin-line: light-dark(#e2aaa0, #6b3b36);
  --highlight: light-dark(#f8e3a1, #5c4a17);
  --birth: light-dark(#2a7058, #74c4a4);
  --marriage: light-dark(#94600d, #e3b45f);
  --death: light-dark(#4a5378, #a9b3de);
}

.kind-birth { --kind: var(--birth) }
.kind-marriage { --kind: var(--marriage) }
.kind-death { --kind: var(--death) }

.brand { font-family: var(--font-heading); font-size: 1.15rem }

/* When a table's rows become cards, a cell of prose needs the card's whole width. */
td.wrap { flex-basis: 100% }
