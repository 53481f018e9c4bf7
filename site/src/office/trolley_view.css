.trolley {
  --rail: linear-gradient(#f3dc94, var(--brass) 55%, #9a7020);
  --post: linear-gradient(90deg, #f3dc94, var(--brass) 55%, #9a7020);
  position: relative;
  margin-left: 18px;
  animation: roll-in 0.9s cubic-bezier(0.2, 0.8, 0.3, 1) backwards;
}

/* A lifted cover ends up unseen over whatever is above the trolley, so presses go through it. */
.top-shelf { display: flex; justify-content: space-evenly; pointer-events: none; }
.stand { display: grid; width: 30%; }
.stand > :global(svg) { grid-area: 1 / 1; width: 100%; }

.prize { opacity: 0; scale: 0.7; transform-origin: bottom; }
.cover { transition: translate 0.7s, rotate 0.7s, opacity 0.4s 0.4s; }
.won .cover { opacity: 0; rotate: 24deg; translate: 20% -90%; }

.won .prize {
  opacity: 1;
  scale: 1;
  filter: drop-shadow(0 0 10px #fff3b0);
  transition: scale 0.5s 0.2s cubic-bezier(0.3, 2, 0.6, 1);
}

h2 {
  margin: 0 -6px;
  padding: 4px;
  border-radius: 5px;
  background: var(--rail);
  color: #3b2806;
  font: 700 0.85rem var(--font-heading);
  letter-spacing: 0.14em;
  text-align: center;
  text-transform: uppercase;
}

.shelves {
  position: relative;
  display: grid;
  grid-template-columns: repeat(3, minmax(0, 1fr));
  padding: 0 8px;
  background:
    var(--post) left / 8px 100% no-repeat,
    var(--post) right / 8px 100% no-repeat,
    #3b2a1a1c;
}

/* This is the handle. */
.shelves::before {
  content: "";
  position: absolute;
  inset: -16px 100% auto auto;
  width: 24px;
  height: 64px;
  border: 6px solid var(--brass);
  border-right: 0;
  border-radius: 20px 0 0 20px;
}

.shelf {
  position: relative;
  padding: 20px 5px 9px;
  background: var(--rail) bottom / 100% 9px no-repeat;
}

.word {
  display: block;
  width: 100%;
  height: 48px;
  padding: 0;
  border: 1px solid #b9a57c;
  border-radius: 5px 5px 1px 1px;
  background: var(--paper);
  box-shadow: inset 0 5px 0 var(--icing), 0 1px 3px #0004;
  color: var(--ink);
  font: 700 1.3rem var(--typewriter);
  letter-spacing: 0.04em;
  text-align: center;
  transition: translate 0.12s, rotate 0.12s;
}

@media (hover: hover) {
  .word:hover { translate: 0 -4px; rotate: -1.5deg; }

  /* A word that's lifted still answers where it stood. */
  .word:hover::after { content: ""; position: absolute; inset: -2px -3px -8px; }
}

.word[aria-pressed="true"] {
  border: 2px dashed #4d4636;
  background: #ffffff38;
  box-shadow: none;
  color: #4d4636;
}

/* It's a ticket on the edge of the shelf. */
.swapped {
  position: absolute;
  bottom: -1px;
  left: 50%;
  padding: 0 6px;
  border-radius: 3px;
  background: var(--red-ink);
  color: #fff;
  font: 700 0.7rem / 1.4 var(--font-heading);
  letter-spacing: 0.04em;
  translate: -50%;
  pointer-events: none;
}

.wheels {
  display: flex;
  justify-content: space-between;
  padding: 0 14px 8px;
  background: radial-gradient(closest-side, #0005, #0002 70%, #0000) bottom / 100% 22px no-repeat;
}

.wheels svg { width: 54px; }
.spokes { animation: spin 0.9s cubic-bezier(0.2, 0.8, 0.3, 1); }

@keyframes roll-in { from { translate: -130% 0; } }
@keyframes spin { from { rotate: -900deg; } }

@media (max-width: 720px) {
  .stand { width: 58px; }
  .shelf { padding: 8px 3px 9px; }
  .word { height: 44px; font-size: 1.15rem; }
  .wheels svg { width: 38px; }
}
