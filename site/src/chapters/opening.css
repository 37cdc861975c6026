header { padding-block: clamp(2rem, 5vw, 3.5rem) }
.words { display: grid; gap: 1.5rem }

.kicker {
  color: var(--primary-text);
  font-size: 0.8rem;
  font-weight: 700;
  letter-spacing: 0.09em;
  text-transform: uppercase;
}

h1 { font-size: clamp(3rem, 7.5vw, 5.5rem); line-height: 0.98; letter-spacing: -0.025em }
em { color: light-dark(#d94a29, #f4694b) }
.standfirst { font: 1.3rem / 1.5 var(--font-heading) }
.button { min-height: 2.75rem; padding-inline: 1.1rem }
