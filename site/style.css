@import "stet/look";

@palette { color: #a8284a; gray: warm }

:root {
  --font-heading: "Iowan Old Style", "Palatino Linotype", Palatino, Georgia, serif;
  --font-sans: var(--font-heading);
  --typewriter: "Courier Prime", "Courier New", Courier, monospace;
  --font-size: 17px;
  --radius: 6px;

  --paper: #fffaea;
  --ink: #2b2420;
  --faint-ink: #786c5c;
  --red-ink: #ab2a30;
  --blue-ink: #24509e;
  --green-ink: #1d6b42;
  --ruling: #c9d9e2;
  --highlighter: #f9c9d6;
  --icing: #f2a9bb;
  --brass: #cfa344;
  --mahogany: #66351d;
  --baize: #23503f;

  /* The room runs the whole width of the window, and this keeps its contents in the middle. */
  --gutter: max(12px, 2.5vw, (100vw - 1180px) / 2);
}

.page {
  display: flex;
  flex-direction: column;
  min-height: 100dvh;
  overflow-x: clip;
  background: #f5ecd7;
  color: var(--ink);
  --background: var(--paper);
}

.masthead {
  display: flex;
  flex-wrap: wrap;
  justify-content: space-between;
  align-items: center;
  gap: 2px 20px;
  padding: 9px var(--gutter);
  border-bottom: 3px solid var(--brass);
  background: #3a1f14;
}

.masthead h1 { margin: 0; color: var(--paper); font-size: clamp(1.25rem, 3vw, 1.65rem); }
.masthead h1 small { color: var(--icing); font-size: 0.75em; font-style: italic; font-weight: 400; }

@media (max-width: 720px) {
  .masthead { justify-content: center; padding-block: 5px 2px; font-size: 0.9rem; }
}

.masthead nav { display: flex; gap: 0 clamp(14px, 2.4vw, 26px); }

.masthead nav > * {
  width: auto;
  min-height: 0;
  padding: 4px 0;
  border-bottom: 2px solid transparent;
  border-radius: 0;
  color: #f3e2c0;
  font: inherit;
  text-decoration: none;
  white-space: nowrap;
}

.masthead nav > :is(:hover, [aria-current]) { border-color: var(--icing); background: none; color: #fff; }
.masthead :focus-visible, .controls :focus-visible { outline-color: #fff; }

/* Where a toast and the warning of unsaved work can't lie side by side, the toast goes above. */
@media (max-width: 820px) {
  .page:has(> .unsaved) .toasts { --toasts-inset: auto 1rem 96px auto; }
}

dialog { background: var(--paper); color: var(--ink); }

.tablecloth {
  flex: 1;
  padding: 22px var(--gutter) 36px;
  outline: none;
  background:
    repeating-linear-gradient(#e8869c30 0 34px, transparent 34px 68px),
    repeating-linear-gradient(90deg, #e8869c30 0 34px, transparent 34px 68px),
    #fff6f2;
}

/* A card and the refusal of a forged one are printed on the same stock. */
.puzzle-card {
  display: grid;
  gap: 10px;
  width: min(100%, 580px);
  margin: 0 auto;
  padding: 24px clamp(16px, 4vw, 32px) 18px;
  border-radius: 14px;
  background: var(--paper);
  box-shadow: 0 6px 20px #5a1d2b55;
  outline: 3px double var(--brass);
  outline-offset: -10px;
  text-align: center;
}

.puzzle-card h2 { margin: 0; color: var(--red-ink); font-size: 1.5rem; font-style: italic; }
.puzzle-card > p { margin: 0; line-height: 1.3; }
.terms { color: #5e5345; font-size: 0.95rem; }

.reward {
  display: flex;
  flex-wrap: wrap;
  justify-content: center;
  align-items: end;
  gap: 10px;
  animation: arrive 0.5s cubic-bezier(0.3, 1.8, 0.6, 1);
}

@keyframes arrive { from { opacity: 0; scale: 0.4; } }

@media print {
  .puzzle-card { padding-bottom: 40px; box-shadow: none; }
  .masthead, .reward, .puzzle-card a { display: none; }
  .page, .tablecloth { min-height: 0; background: none; }
}

@media (prefers-reduced-motion: reduce) {
  *, ::before, ::after { animation: none !important; transition: none !important; }
}
