/* A phone has room for every column but the percentage. */
@media (max-width: 34rem) {
  .card :global(:is(th, td)) { min-width: 0; padding-inline: 0.2rem; }
  .card :global(:is(th, td):nth-child(4)) { display: none; }
}
