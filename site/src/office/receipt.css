.receipt { width: min(26rem, 100vw - 24px); text-align: center; }
.spread { display: flex; justify-content: center; }
h2 { margin: 10px 0 4px; color: var(--red-ink); font-size: 1.6rem; }
p { margin: 0; }

dl { display: block; margin: 14px 0; font: 700 1rem / 1.6 var(--typewriter); }
dl div { display: flex; justify-content: space-between; }
dt, dd { margin: 0; color: inherit; font: inherit; }
.effort { margin-top: 6px; padding-top: 6px; border-top: 2px dashed #b9a57c; }

footer { justify-content: center; }
