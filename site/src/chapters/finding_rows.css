/* The tables' rows have the page's color, and the bar at the top mustn't hide the title. */
.sheet { background: none; scroll-margin-top: 4rem }
.top { flex-wrap: nowrap; align-items: start }
.stack { --gap: 0.6rem; min-width: 0 }
.tables { display: flex; flex-wrap: wrap; gap: 1.25rem 3.5rem; align-items: start }
.shares { flex: 1 1 18rem }
.listed { flex: 2 1 32rem }
h3 { font-size: 1.4rem }
h4 { margin: 0; font-size: 1rem }

/* An amount can be of any length. */
h3, .sums, .opener { max-width: 100%; min-width: 0; overflow-wrap: anywhere }
.opener { height: auto; white-space: normal }

.as-written { display: inline-block; width: max-content; max-width: 24rem; white-space: pre-wrap; overflow-wrap: anywhere }
