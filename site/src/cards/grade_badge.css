.grade {
  display: inline-block;
  padding: 2px 9px;
  border: 2px solid;
  border-radius: 5px;
  font: 700 0.9rem / 1.2 var(--typewriter);
  letter-spacing: 0.05em;
  vertical-align: middle;
}

.gentle { color: var(--green-ink); }
.tricky { color: var(--blue-ink); }
.fiendish { color: var(--red-ink); }
