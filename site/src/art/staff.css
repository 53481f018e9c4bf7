.brows, .mouth, .glasses, .pearls, .curls, .spots, .pencil { fill: none; stroke-linecap: round; stroke-linejoin: round; }
.brows { stroke: #3a2c25; stroke-width: 3.2; }
.mouth { stroke: #5d1d1d; stroke-width: 2.6; }
.glasses { stroke-width: 2; }
.pearls { stroke: #ecd9b8; stroke-width: 6; stroke-dasharray: 0 6.5; }
.curls { stroke: #c9692f; stroke-width: 16; stroke-dasharray: 0 12; }
.spots { stroke: #fff; stroke-width: 4.5; stroke-dasharray: 0 12; }
.pencil { stroke: #d8443c; stroke-width: 4.5; }
.cheek { fill: #e8564f; opacity: 0.12; transition: opacity 0.3s; }
.pupils { fill: #2b2420; translate: -2px 0; transition: translate 0.2s; }
.head { transition: rotate 0.3s, translate 0.3s; }

/* Each of them keeps a different time, so that they don't move as one. */
.prim { --lag: -1.7s; }
.tally { --lag: -3.15s; }
.dot { --lag: -4.1s; }
.eyes { animation: blink 5s var(--lag, 0s) infinite; }

.working .head { translate: 0 6px; }
.working .pupils { translate: 0 3px; }
.working .hand { animation: scribble 0.19s var(--lag, 0s) infinite alternate; }

.cross .head { animation: shake 0.3s 2; }
.cross .pupils, .kindly .pupils, .delighted .pupils { translate: 0 0; }

.doubtful .head { rotate: 6deg; }
.doubtful.prim .head { rotate: -6deg; }
.doubtful .pupils { translate: 3px -1px; }

.delighted { animation: bounce 0.4s var(--lag, 0s) 12; }
.delighted .mouth { fill: #7c2228; }
.delighted .cheek, .kindly .cheek { opacity: 0.45; }

@keyframes blink { 0%, 96%, 100% { scale: 1; } 98% { scale: 1 0.1; } }
@keyframes scribble { to { translate: -12px 2px; } }
@keyframes shake { 25% { rotate: -5deg; } 75% { rotate: 5deg; } }
@keyframes bounce { 50% { translate: 0 -6px; } }
