/* The pad keeps one height whatever is in it, so that no button moves from under a finger. That's
   two lines of text, a gap and the keypad. */
.pad {
  --line-height: 1.3;
  --gap: 10px;
  --key-rows: 1;
  --key-columns: 10;
  --key-height: 52px;
  --key-gap: 5px;
  --keypad-height: calc(var(--key-rows) * (var(--key-height) + var(--key-gap)) - var(--key-gap));
  display: flex;
  flex-direction: column;
  gap: var(--gap);
  height: calc(2em * var(--line-height) + var(--gap) + var(--keypad-height));
}

@media (max-width: 560px) { .pad { --key-rows: 2; --key-columns: 5; --key-height: 46px; } }

.progress { margin: auto 0; font-weight: 700; line-height: var(--line-height); }

.keypad { display: grid; grid-template-columns: repeat(var(--key-columns), 1fr); gap: var(--key-gap); }

.digit {
  display: grid;
  grid-template-rows: 1.5rem 0.9rem;
  place-content: center;
  place-items: center;
  gap: 0;
  height: var(--key-height);
  padding: 0;
  border-radius: 8px;
  background: var(--blue-ink);
  color: #fff;
}

.digit b { font-size: 1.3rem; font-variant-numeric: lining-nums; }
.digit small { color: inherit; font: 700 0.85rem var(--typewriter); }
.digit.taken { background: #dbe4f4; color: var(--blue-ink); }
.digit:disabled { opacity: 0.35; }

.pad .reward { flex: 1; flex-wrap: nowrap; min-height: 0; pointer-events: none; }
.pad .reward > :global(svg) { width: auto; height: 100%; }

@media print { .pad { display: none; } }
