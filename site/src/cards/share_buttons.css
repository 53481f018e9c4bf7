.sharing { display: flex; flex-wrap: wrap; justify-content: center; gap: 10px; margin-top: 18px; }
button:not(.primary) { border: 1px solid #c9929f; background: var(--paper); }

@media print { .sharing { display: none; } }
