/* A card takes the focus as it opens, which mustn't scroll the masthead away. */
main { scroll-margin-top: 10rem; }

.puzzle-card {
  display: grid;
  gap: 10px;
  width: min(100%, 580px);
  margin: 0 auto;
  padding: 24px clamp(16px, 4vw, 32px) 18px;
  border-radius: 14px;
  background: var(--paper);
  box-shadow: 0 6px 20px #5a1d2b55;
  outline: 3px double var(--brass);
  outline-offset: -10px;
  text-align: center;
}

.entries { display: grid; align-content: start; gap: 10px; }

/* Where there's room, the sheet lies beside the sum. */
@media screen and (min-width: 980px) {
  .with-sheet { grid-template-columns: 1fr 380px; column-gap: 32px; width: min(100%, 1000px); }
  .with-sheet { grid-template-rows: auto auto auto 1fr; }
  .working { grid-row: span 2; }
  .with-sheet > header, .with-sheet > p { grid-column: 1 / -1; }
}

header { display: flex; flex-wrap: wrap; justify-content: center; align-items: center; gap: 4px 12px; }
h2 { margin: 0; color: var(--red-ink); font-size: 1.5rem; font-style: italic; }
p { margin: 0; line-height: 1.3; }
.terms { color: #5e5345; font-size: 0.95rem; }
.progress { margin-block: auto; font-weight: 700; }

/* These keep one height whatever is in them, so that no button moves from under a finger. The
   pad's is two lines of text, a gap and the keypad. */
.pad { display: flex; flex-direction: column; gap: 10px; height: calc(2.6em + 62px); }
.onward { height: 1.3em; }
.pad .reward { flex: 1; flex-wrap: nowrap; min-height: 0; pointer-events: none; }
.pad .reward > :global(svg) { width: auto; height: 100%; }

.tools, .sharing, .reward { display: flex; flex-wrap: wrap; justify-content: center; }
.sharing { gap: 10px; margin-top: 18px; }
.sharing button:not(.primary) { border: 1px solid #c9929f; background: var(--paper); }
.reward { align-items: end; gap: 10px; animation: arrive 0.5s cubic-bezier(0.3, 1.8, 0.6, 1); }

@keyframes arrive { from { opacity: 0; scale: 0.4; } }

@media (max-width: 560px) {
  .pad { height: calc(2.6em + 107px); }
  .tools button { padding-inline: 6px; font-size: 0.85rem; }
}

@media print {
  .pad, .reward, .tools, .onward, .sharing, a { display: none; }
  .puzzle-card { padding-bottom: 40px; box-shadow: none; }
}
