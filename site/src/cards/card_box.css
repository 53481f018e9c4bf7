h2 { margin: 8px 0 4px; font-size: 1.7rem; text-align: center; }
p { max-width: 34rem; margin: 0 auto 22px; text-align: center; }

ul {
  display: flex;
  flex-wrap: wrap;
  justify-content: center;
  gap: 20px;
  margin: 0;
  padding: 0;
  list-style: none;
}

li { margin: 0; }

.filed {
  display: grid;
  width: min(200px, 43vw);
  padding: 16px 22px 20px;
  border-radius: 10px;
  background: var(--paper);
  box-shadow: inset 0 0 0 6px var(--paper), inset 0 0 0 8px var(--brass), 0 4px 10px #5a1d2b44;
  color: var(--ink);
  font: 700 clamp(1.25rem, 4vw, 1.6rem) / 1.3 var(--typewriter);
  letter-spacing: 0.1em;
  text-align: right;
  text-decoration: none;
  rotate: -1.5deg;
  transition: rotate 0.15s, scale 0.15s;
}

li:nth-child(even) .filed { rotate: 1.2deg; }
li .filed:hover { rotate: 0deg; scale: 1.04; }
.added { border-bottom: 2px solid; }
.added::before { content: "+"; float: left; }
.stamped { justify-self: center; margin-top: 8px; }
