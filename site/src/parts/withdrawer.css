form { gap: 0.7rem }
p { margin: 0 }
.alert { display: grid; gap: 0.5rem; margin: 0 }
footer { display: flex; flex-wrap: wrap; justify-content: end; gap: 0.5rem }
