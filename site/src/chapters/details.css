.stack { --gap: 0.6rem; min-width: 0 }
.stack :global(td) { overflow-wrap: anywhere }
.stack :global(td button.small) { white-space: nowrap }
h3 { font-size: 1.3rem }

@media (max-width: 30rem) {
  .repeats :global(:is(th, td):not(:first-child)) { padding-inline: 0.5rem }
}
