.taken-back { display: block }
li { display: flex; flex-wrap: wrap; column-gap: 0.5em; align-items: baseline }
@media print { .taken-back { display: none } }
