nav {
  position: sticky;
  top: 0;
  z-index: 5;
  display: flex;
  gap: clamp(0.75rem, 3vw, 2rem);
  align-items: center;
  height: 3rem;
  padding-inline: max(var(--gutter), (100% - var(--page-width)) / 2 + var(--gutter));
  border-bottom: 1px solid var(--rule);
  background: var(--background);
}

nav a { color: var(--muted-foreground); font-size: 0.9rem; text-decoration: none; white-space: nowrap }
nav a:hover { color: var(--primary-text) }
nav .home { margin-inline-end: auto; color: var(--foreground); font: 600 1.05rem var(--font-heading) }

main { max-width: var(--page-width); margin-inline: auto; padding-inline: var(--gutter) }

@media (max-width: 40rem) {
  nav { justify-content: space-between }
  nav .home { display: none }
}

@media print {
  nav { display: none }
}
