/* This button takes the focus, so it's kept in view, or the rules would open scrolled to their end. */
@media screen {
  .in-view { position: sticky; bottom: 0; background: var(--paper); box-shadow: 0 16px 0 24px var(--paper); }
}
