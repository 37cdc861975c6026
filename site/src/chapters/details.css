.stack { --gap: 0.6rem; min-width: 0 }
.stack :global(td) { overflow-wrap: anywhere }
h3 { font-size: 1.3rem }
