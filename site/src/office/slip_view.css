.slip {
  --margin: 52px;
  position: relative;
  padding: 10px 14px 8px;
  border-radius: 2px;
  background: var(--paper);
  box-shadow: 0 3px 8px #0006;
}

header {
  display: flex;
  justify-content: space-between;
  align-items: baseline;
  padding-bottom: 6px;
  border-bottom: 3px double var(--red-ink);
  color: var(--red-ink);
  font-size: 0.75rem;
}

h2 {
  font: 700 0.8rem var(--font-heading);
  letter-spacing: 0.12em;
  text-transform: uppercase;
}

.lines { position: relative; }

.line {
  position: relative;
  display: grid;
  grid-template-columns: var(--margin) repeat(6, minmax(0, 1fr));
  gap: 0;
  align-items: stretch;
  width: 100%;
  height: 62px;
  padding: 0;
  border-bottom: 1px solid var(--ruling);
  border-radius: 0;
}

.line.lower { border-bottom: 3px solid var(--ink); }
.line.total { border-bottom: 5px double var(--ink); }

.margin {
  display: flex;
  align-items: center;
  padding: 0 4px 0 2px;
  border-right: 1px solid #e3a3a0;
  color: var(--red-ink);
}

.margin b {
  margin-left: auto;
  color: var(--ink);
  font: 700 1.7rem var(--typewriter);
}

.cell {
  display: grid;
  place-content: center;
  border-right: 1px solid var(--ruling);
  text-align: center;
}

.cell b {
  font: 700 2rem / 1 var(--typewriter);
  animation: type-in 0.18s;
}

.prompt {
  grid-column: 2 / -1;
  align-self: center;
  padding-right: 12px;
  color: var(--faint-ink);
  font: italic 1.1rem var(--font-heading);
  text-align: right;
}

[aria-current="true"] .prompt { color: var(--red-ink); }

.controls {
  display: flex;
  gap: 10px;
  margin-top: 14px;
}

.controls button { min-height: 46px; }

@keyframes type-in { from { opacity: 0; scale: 1.5; } }

@media (max-width: 680px) {
  .slip { --margin: 44px; padding: 6px 10px; }
  .line { height: 50px; }
  .cell b { font-size: 1.6rem; }
  .controls { margin-top: 10px; }
}
