.sheet {
  display: flex;
  flex-direction: column;
  gap: 6px;
  padding: 12px 16px;
  background: #fbf0bf;
  box-shadow: 0 3px 8px #0006;
  rotate: 0.8deg;
}

h2 {
  margin: 0;
  color: #6b5420;
  font: 700 0.8rem var(--font-heading);
  letter-spacing: 0.12em;
  text-transform: uppercase;
}

p { margin: 0; line-height: 1.35; }

.specimen {
  display: flex;
  justify-content: space-evenly;
  margin: auto 0;
  padding: 8px 0;
  font: 700 1.55rem / 1.35 var(--typewriter);
  letter-spacing: 0.08em;
  text-align: right;
}

.specimen span { display: block; }
.specimen span:last-child { border-top: 2px solid; }
.specimen div:last-child { color: var(--blue-ink); }

/* The grid takes the room that the slip leaves it, so a long one doesn't stretch the desk. */
svg { flex: 1 0 250px; width: 100%; height: 0; }
text { text-anchor: middle; }
.rule { stroke: #dccb8a; }
.name { fill: var(--ink); font: 700 19px var(--typewriter); }

.digit text { fill: var(--blue-ink); font: 700 15px var(--typewriter); transition: fill 0.25s; }
.digit circle { fill: #fff; stroke: var(--green-ink); stroke-width: 1.8; }
.waiting .digit text { fill: var(--faint-ink); font-weight: 400; }
.digit.out text { fill: #cdbf8c; font-weight: 400; }

.digit path {
  stroke: #c8564f99;
  stroke-width: 1.2;
  stroke-dasharray: 1;
  stroke-dashoffset: 1;
  transition: stroke-dashoffset 0.25s;
}

.out path { stroke-dashoffset: 0; }
