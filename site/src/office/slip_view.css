.slip {
  --margin: 52px;
  position: relative;
  padding: 10px 14px 8px;
  border-radius: 2px;
  background: var(--paper);
  box-shadow: 0 3px 8px #0006;
}

header {
  display: flex;
  justify-content: space-between;
  align-items: baseline;
  padding-bottom: 6px;
  border-bottom: 3px double var(--red-ink);
  color: var(--red-ink);
  font-size: 0.75rem;
}

h2 {
  margin: 0;
  font: 700 0.8rem var(--font-heading);
  letter-spacing: 0.12em;
  text-transform: uppercase;
}

.lines { position: relative; }

.line {
  position: relative;
  display: grid;
  grid-template-columns: var(--margin) repeat(6, minmax(0, 1fr));
  gap: 0;
  align-items: stretch;
  width: 100%;
  height: 62px;
  padding: 0;
  border-bottom: 1px solid var(--ruling);
  border-radius: 0;
}

.line.lower { border-bottom: 3px solid var(--ink); }
.line.total { border-bottom: 5px double var(--ink); }

.margin {
  display: flex;
  align-items: center;
  padding: 0 4px 0 2px;
  border-right: 1px solid #e3a3a0;
  color: var(--red-ink);
}

.margin b {
  margin-left: auto;
  color: var(--ink);
  font: 700 1.7rem var(--typewriter);
}

.cell {
  display: grid;
  place-content: center;
  border-right: 1px solid var(--ruling);
  text-align: center;
}

.cell b {
  font: 700 2rem / 1 var(--typewriter);
  animation: type-in 0.18s;
}

.prompt {
  grid-column: 2 / -1;
  align-self: center;
  padding-right: 12px;
  color: var(--faint-ink);
  font: italic 1.1rem var(--font-heading);
  text-align: right;
}

[aria-current="true"] .prompt { color: var(--red-ink); }

.cell i {
  color: var(--blue-ink);
  font: italic 700 1.1rem / 1 var(--font-heading);
  font-variant-numeric: lining-nums;
  animation: type-in 0.3s;
}

/* This highlights the column that's being audited. */
.band {
  --width: calc((100% - var(--margin)) / 6);
  position: absolute;
  inset: 0 calc(var(--width) * (var(--done) - 1)) 0 auto;
  width: var(--width);
  background: #ffd94a66;
  transition: right 0.18s, background 0.18s;
}

.band.failed { background: #e0474730; }

.ways {
  position: relative;
  display: grid;
  grid-template-columns: var(--margin) repeat(6, minmax(0, 1fr));
  align-items: center;
  height: 34px;
  color: var(--faint-ink);
  font-size: 0.72rem;
  line-height: 1;
}

.count { color: var(--blue-ink); font-size: 0.95rem; text-align: center; }
.count i { display: block; animation: type-in 0.2s; }
.count .zero { color: var(--red-ink); font-weight: 700; }

footer {
  display: flex;
  flex-wrap: wrap;
  justify-content: space-between;
  align-items: center;
  min-height: 34px;
  border-top: 1px solid var(--ruling);
  font-size: 0.9rem;
}

.answer { color: var(--blue-ink); font-style: italic; }
.to-card { display: flex; align-items: center; gap: 4px; margin-left: auto; font-weight: 700; }
.turner { display: flex; align-items: center; margin-left: auto; }

.stamp {
  position: absolute;
  top: -10px;
  right: -8px;
  padding: 3px 12px;
  border: 5px double;
  border-radius: 8px;
  background: var(--paper);
  box-shadow: 0 2px 5px #0004;
  font: 700 1.15rem var(--typewriter);
  letter-spacing: 0.06em;
  text-transform: uppercase;
  rotate: 5deg;
  pointer-events: none;
  animation: stamp 0.22s cubic-bezier(0.5, 0, 1, 0.6);
}

.stamp.no_solution { color: var(--red-ink); rotate: -3deg; }
.stamp.several { color: var(--blue-ink); }
.stamp.exactly_one { background: #ffefb0; color: var(--green-ink); }

.slip:has(.near-miss) h2 { opacity: 0; }

.near-miss {
  position: absolute;
  top: -4px;
  left: -8px;
  display: flex;
  gap: 4px;
  padding: 8px 14px 8px 10px;
  background: #ffd3dc;
  box-shadow: 0 2px 5px #0004;
  color: #841430;
  line-height: 1.2;
  rotate: -3deg;
  pointer-events: none;
  animation: stamp 0.22s 0.25s backwards;
}

.controls {
  display: flex;
  gap: 10px;
  margin-top: 14px;
}

.controls button { min-height: 46px; }
.controls button:disabled { border-color: #fff3; background: #fff1; color: #b9cfc4; opacity: 1; }
.ring { flex: 1; font-size: 1.1rem; font-weight: 700; }

@keyframes stamp { from { opacity: 0; scale: 2.6; } }
@keyframes type-in { from { opacity: 0; scale: 1.5; } }

@media (max-width: 720px) {
  .slip { --margin: 44px; padding: 6px 10px 0; }
  .line { height: 46px; }
  .cell b { font-size: 1.5rem; }
  .cell i { font-size: 1rem; }
  .ways { height: 28px; }
  .count, footer { font-size: 0.8rem; }
  .stamp, .near-miss { font-size: 0.9rem; }
  .controls { margin-top: 8px; }
  .controls button { min-height: 42px; }
}
