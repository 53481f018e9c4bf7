.unsaved {
  position: fixed;
  inset: auto auto 16px 16px;
  z-index: 10;
  display: flex;
  align-items: center;
  gap: 16px;
  max-width: calc(100% - 32px);
  padding: 12px 16px;
  border-radius: 10px;
  background: var(--ink);
  color: var(--paper);
}

button { flex: none; outline-color: #fff; color: inherit; text-decoration: underline; }

@media print { .unsaved { display: none; } }
