.staff {
  grid-area: staff;
  display: flex;
  align-items: end;
  min-height: 182px;
  padding-right: 14px;
}

.seat { position: relative; flex: 0 0 16%; max-width: 124px; overflow: hidden; }
.seat :global(svg) { display: block; width: 100%; translate: 0 12px; transition: translate 0.3s; }
.speaking :global(svg) { translate: 0 0; }

.bubble {
  flex: 1;
  align-self: center;
  margin: 0 10px 12px 0;
  padding: 10px 16px 12px;
  border: 2px solid var(--ink);
  border-radius: 16px 16px 2px 16px;
  background: #fff;
}

.speaking::before {
  content: "…" / "";
  position: absolute;
  inset: 0 auto auto 2px;
  padding: 0 6px 9px;
  border: 2px solid var(--ink);
  border-radius: 11px 11px 1px 11px;
  background: #fff;
  font-weight: 700;
  line-height: 0.6;
}

h2 {
  margin: 0 0 2px;
  color: var(--red-ink);
  font: 700 0.72rem var(--font-heading);
  letter-spacing: 0.08em;
  text-transform: uppercase;
}

p { margin: 0; font-size: 1.08rem; line-height: 1.3; }
.aside { color: #9c1738; font-style: italic; }

/* A phone only has room for whoever is speaking. */
@media (max-width: 720px) {
  .staff { min-height: 116px; padding-right: 4px; }
  .seat { display: none; }
  .speaking { display: block; flex-basis: 78px; }
  .speaking::before { display: none; }
  .bubble { margin: 0 4px 8px 0; padding: 7px 10px; }
  h2 { font-size: 0.65rem; letter-spacing: 0.03em; }
  p { font-size: 0.92rem; line-height: 1.2; }
}
