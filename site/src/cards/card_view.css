/* A card takes the focus as it opens, which mustn't scroll the masthead away. */
main { scroll-margin-top: 10rem; }

.entries { display: grid; align-content: start; gap: 10px; }

/* Where there's room, the sheet lies beside the sum. */
@media screen and (min-width: 980px) {
  .puzzle-card.with-sheet {
    grid-template: auto auto auto 1fr / 1fr 380px;
    column-gap: 32px;
    width: min(100%, 1000px);
  }

  .working { grid-row: span 2; }
  header, .terms { grid-column: 1 / -1; }
}

header { display: flex; flex-wrap: wrap; justify-content: center; align-items: center; gap: 4px 12px; }
.tools { display: flex; flex-wrap: wrap; justify-content: center; }

/* This keeps its height while it's empty, so that no button moves when the card is solved. */
.onward { height: 1.3em; margin: 0; line-height: 1.3; }

@media (max-width: 560px) { .tools button { padding-inline: 6px; font-size: 0.85rem; } }

@media print { .tools, .onward { display: none; } }
