.sheet {
  --stroke: linear-gradient(to top left, transparent 46%, var(--red-ink) 47% 53%, transparent 54%);
  width: min(100%, 420px);
  margin: 0 auto;
  font-variant-numeric: lining-nums;
}

.line {
  display: grid;
  grid-template-columns: repeat(11, minmax(0, 1fr));
  align-items: center;
  gap: 1px;
  padding: 2px 0;
  border-bottom: 1px solid var(--ruling);
}

.concerned { border-radius: 5px; background: var(--highlighter); box-shadow: 0 0 0 2px var(--highlighter); }

b { font: 700 1.2rem / 1 var(--typewriter); }
.carry { grid-column: span 9; padding-left: 6px; font-size: 0.85rem; line-height: 1.1; text-align: left; }

.value {
  display: block;
  min-width: 0;
  min-height: 0;
  height: 30px;
  padding: 0;
  border-radius: 5px;
  font-size: 1.05rem;
  line-height: 1;
  text-align: center;
  opacity: 1;
}

.left { background: #fff; box-shadow: inset 0 0 0 1px #e6d9b8; color: var(--ink); font-weight: 700; }
.struck { background: var(--stroke) center / 70% 70% no-repeat; color: var(--faint-ink); font-weight: 400; }
.taken { background: #dbe4f4; color: var(--blue-ink); font-weight: 400; }
.passed_over { background: none; color: #b5a990; font-weight: 400; }
.written .left { background: var(--blue-ink); box-shadow: none; color: #fff; }

.legend { display: flex; justify-content: center; gap: 8px; margin: 8px 0 0; font-size: 0.85rem; }
.legend span { padding: 0 10px; border-radius: 5px; }

/* A printed sheet is blank, but for the leading zeros. */
@media print {
  .legend { display: none; }
  .line { padding: 0; border-radius: 0; background: none; box-shadow: none; }
  .value { height: 26px; outline: none; }
  .sheet .line .value { background: none; box-shadow: none; color: var(--ink); font-weight: 400; }

  /* A printer may leave backgrounds out. */
  .sheet .line .for-good { text-decoration: line-through 2px; }
}
