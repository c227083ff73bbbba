form { gap: 0.7rem }
.facts { display: grid; grid-template-columns: repeat(2, minmax(0, 1fr)); align-items: end; gap: 0.6rem }
.name { display: grid; grid-template-columns: minmax(0, 1fr) 3.75rem auto; align-items: end; gap: 0.6rem }
.late { padding-bottom: 0.5rem }
input:not([type="checkbox"]), select { width: 100%; min-width: 0 }

/* When it takes the focus, the buttons below it come into view too. */
.alert { display: grid; gap: 0.5rem; margin: 0; scroll-margin-bottom: 8rem; overflow-wrap: anywhere }
.alert p { margin: 0 }
footer { display: flex; flex-wrap: wrap; justify-content: end; gap: 0.5rem }
