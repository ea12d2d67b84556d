.setup {
  display: grid;
  grid-template-columns: minmax(0, 1fr) 26rem;
  align-items: start;
  gap: 1rem 1.75rem;
  max-width: 80rem;
  margin: 0 auto;
  padding: clamp(0.75rem, 2vw, 1.5rem);
}

.setup > .alert { grid-column: 1 / -1; }

fieldset {
  display: grid;
  grid-template-columns: minmax(0, 1fr);
  gap: 1rem;
  min-width: 0;
  margin: 0;
}

form { grid-template-columns: minmax(0, 1fr) auto; gap: 0.5rem; max-width: none; }
form > * { align-self: end; }

@media (max-width: 64rem) {
  .setup { grid-template-columns: minmax(0, 1fr); }
}
