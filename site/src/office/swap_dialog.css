.swap { width: min(26rem, 100vw - 24px); }

/* Dot speaks just above the field, where a phone's keyboard leaves her in view. */
.dot-says { display: flex; align-items: center; gap: 10px; }
.dot-says > :global(svg) { flex: 0 0 56px; }

p {
  flex: 1;
  margin: 0;
  padding: 9px 12px;
  border: 2px solid #d4869b;
  border-radius: 16px 16px 16px 2px;
  background: #fff3f5;
  font-size: 0.95rem;
  line-height: 1.25;
}

.refused p { border-color: var(--red-ink); color: var(--red-ink); }

fieldset { display: grid; grid-template-columns: repeat(3, minmax(0, 1fr)); gap: 6px; }

.choice {
  position: relative;
  display: flex;
  justify-content: center;
  align-items: center;
  min-height: 44px;
  border: 1px solid #b9a57c;
  border-radius: 5px;
  font: 700 1.05rem var(--typewriter);
}

/* Six letters leave no room for the radio button on a phone, so the whole tile stands for it. */
.choice input { position: absolute; inset: 0; width: 100%; height: 100%; margin: 0; opacity: 0; }
.choice:has(:checked) { border: 3px solid var(--red-ink); background: var(--highlighter); }
.choice:has(:focus-visible) { outline: 2px solid var(--ink); outline-offset: 1px; }

.new-word { display: grid; grid-template-columns: minmax(0, 1fr) auto; gap: 6px 8px; }
.new-word label { grid-column: 1 / -1; }
.new-word button { grid-area: 2 / 2; }
.new-word :global(input) { font-family: var(--typewriter); font-weight: 700; text-transform: uppercase; }

/* In two columns there's room for eight offers below the field, so they don't cover Dot. */
.new-word :global([role="listbox"]) {
  grid: repeat(4, auto) / auto-flow 1fr;
  font-family: var(--typewriter);
}
