.stack-of-words {
  --box: min(62px, 11.5vw);
  width: calc(var(--columns) * (var(--box) + 4px) + 28px);
  margin: 0 auto;
  translate: -10px 0;
}

.letters, .marks {
  display: flex;
  justify-content: end;
  align-items: center;
  gap: 4px;
  padding: 3px 0;
}

.added { margin-bottom: 4px; padding-bottom: 7px; border-bottom: 3px solid var(--ink); }
.added::before { content: "+"; margin-right: auto; font: 700 1.9rem var(--typewriter); }

.box {
  display: grid;
  grid-template-rows: 1fr 1fr;
  place-items: center;
  gap: 0;
  width: var(--box);
  height: 64px;
  padding: 2px 0;
  border: 2px solid #e6d9b8;
  border-radius: 8px;
  background: #fff;
}

.box b { font: 700 1.7rem / 1 var(--typewriter); }
.box i { color: var(--blue-ink); font: italic 700 1.45rem / 1 var(--font-heading); font-variant-numeric: lining-nums; }
.box[aria-pressed="true"] { border-color: #b98a1c; background: #ffeea8; }
.box.concerned { border-color: #d4869b; box-shadow: 0 0 0 4px var(--highlighter); }
.box.concerned:not([aria-pressed="true"]) { background: #fff0f4; }
.solved .box { border-color: #8dc0a0; background: #e9f7ec; }

.mark { display: grid; place-items: center; width: var(--box); height: 26px; font-size: 1.2rem; }
.open { color: var(--faint-ink); }
.balances { color: var(--green-ink); }
.wrong { color: var(--red-ink); }

@media (max-width: 560px) {
  .stack-of-words { --box: min(56px, 11vw); translate: none; }
  .box { height: 56px; }
  .box b { font-size: 1.4rem; }
}

/* A printed card is for someone else to fill in, so it's blank whatever has been done here. */
@media print {
  .box i, .marks { display: none; }
  .stack-of-words .letters .plain.box { border-color: #bbb; background: none; box-shadow: none; }
}
