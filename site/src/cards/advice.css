/* The hint comes last, so that the button stays under the finger however much he says. */
.advice {
  display: grid;
  grid-template-columns: 56px 1fr;
  align-content: start;
  align-items: center;
  gap: 6px 12px;
  text-align: left;
}

.portrait { display: block; width: 100%; }
.asking { display: flex; flex-wrap: wrap; align-items: center; gap: 4px 14px; }
button { border: 1px solid #d4869b; background: #f8d3dc; }
.counts { color: #5e5345; font-size: 0.95rem; }
.speech, .room { grid-area: 2 / 1 / auto / -1; align-self: start; }
.room { visibility: hidden; }
.room::before { content: attr(data-text); }

.reason, .room {
  margin: 0;
  padding: 9px 12px 11px;
  border: 2px solid #d4869b;
  border-radius: 2px 16px 16px;
  background: #fff3f5;
  font-size: 0.95rem;
  line-height: 1.3;
}

/* Here the counts might wrap as they grew, and move the button. */
@media (max-width: 560px) { .counts { flex-basis: 100%; } }

@media print { .advice { display: none; } }
