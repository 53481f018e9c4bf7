.shower { position: fixed; inset: 0; z-index: 5; overflow: hidden; pointer-events: none; }

i {
  position: absolute;
  top: -30px;
  width: 8px;
  height: 22px;
  border-radius: 4px;
  background: #f06a93;
  animation: fall 1.5s cubic-bezier(0.4, 0, 0.9, 0.7);
}

i:nth-child(4n + 1) { background: #ffd23f; animation-duration: 1.9s; }
i:nth-child(4n + 2) { background: #59b8e6; animation-duration: 1.7s; }
i:nth-child(4n + 3) { background: #fff; }

@keyframes fall { to { rotate: var(--turn); translate: 0 110vh; } }

@media print { .shower { display: none; } }
