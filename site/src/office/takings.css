.takings {
  display: grid;
  grid-template-columns: minmax(300px, 380px) minmax(0, 1fr);
  gap: 20px clamp(20px, 3vw, 44px);
  padding: 22px var(--gutter) 40px;
}

h2 { margin: 0 0 8px; font-size: 1.25rem; }

.helpings { margin: 0; padding: 0; list-style: none; }

.helpings li {
  display: grid;
  grid-template-columns: 9rem minmax(0, 1fr);
  align-items: center;
  margin: 0;
  padding: 6px 0;
  border-top: 1px solid #dccfae;
}

.helpings small { display: block; color: var(--faint-ink); }

/* The slices overlap more and more as the pile grows. */
.pile { display: flex; padding-right: 76px; }
.pile span { flex: 0 1 56px; min-width: 0; }
.pile :global(svg) { display: block; max-width: none; }
.none .pile { filter: grayscale(0.7); opacity: 0.4; }

.again { color: var(--ink); font: 700 1rem var(--typewriter); white-space: nowrap; word-spacing: -0.3em; }
.cherry { display: inline-flex; margin-left: 6px; vertical-align: middle; }
.legend { display: flex; gap: 6px; margin: 8px 0; color: var(--faint-ink); font-size: 0.9rem; }
.legend :global(svg) { flex: none; }

@media (max-width: 980px) {
  .takings { grid-template-columns: minmax(0, 1fr); }
}

@media (max-width: 720px) {
  .again { font-size: 0.8rem; }
  .book :global(:is(th, td)) { padding-inline: 4px; font-size: 0.8rem; }
  .book :global(:is(th, td):nth-child(4)) { display: none; }
}
