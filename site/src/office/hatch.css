.hatch {
  display: flex;
  align-items: start;
  gap: 12px;
}

.window {
  flex: 0 0 112px;
  padding-top: 6px;
  overflow: hidden;
  border: 6px solid var(--mahogany);
  border-bottom-width: 10px;
  border-radius: 56px 56px 3px 3px;
  background: repeating-conic-gradient(#fdf6e3 0 25%, #cfe4ea 0 50%) 0 0 / 28px 28px;
  box-shadow: 0 3px 5px #0003;
}

.window :global(svg) { display: block; width: 100%; }

.note {
  flex: 1;
  margin-top: 8px;
  padding: 9px 12px 11px;
  border: 2px solid #d4869b;
  border-radius: 16px 16px 16px 2px;
  background: #fff3f5;
}

p { margin: 0; font-size: 0.95rem; line-height: 1.25; }
button { margin: 8px 4px 0 0; background: #f8d3dc; }
.whisper { margin-top: 4px; font: 700 1rem var(--typewriter); word-spacing: -0.35em; }

@media (max-width: 720px) {
  .window { flex-basis: 88px; }
}
