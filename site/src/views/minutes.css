.minutes { max-width: 62rem; margin: 0 auto; }
.paper { overflow-wrap: anywhere; print-color-adjust: exact; }
.paper > * + * { margin-top: 2.25rem; }

header { padding-bottom: 1.25rem; border-bottom: 3px double var(--input); text-align: center; }
header p { max-width: none; margin: 0; }
.kicker { font-size: 0.8rem; letter-spacing: 0.12em; text-transform: uppercase; }
h2 { margin: 0.3rem 0; font: 700 2.1rem / 1.2 var(--font-heading); }
h3 { margin: 0; font-size: 1.2rem; }

.result { margin-bottom: 1rem; break-inside: avoid; break-after: avoid; }
.result p { max-width: none; margin: 0.5rem 0; }

.paper :global(td) { height: auto; padding-block: 0.3rem; }

.undecided { margin: 0.5rem 0 0; padding: 0; list-style: none; }
.undecided li { break-inside: avoid; }

.journal { margin: 0.5rem 0 0; padding: 0; font-size: 0.9rem; }

.journal li {
  display: grid;
  grid-template-columns: minmax(6rem, 10.5rem) minmax(50%, 1fr);
  gap: 0.5rem;
  break-inside: avoid;
}

.signatures { display: flex; gap: 3rem; padding-top: 2.5rem; break-inside: avoid; }
.signatures span { flex: 1; padding-top: 0.3rem; border-top: 1px solid; font-size: 0.85rem; }

@media screen {
  .minutes { padding: 1rem clamp(0.5rem, 2vw, 1.5rem) 3rem; }

  .paper {
    margin-top: 1rem;
    padding: clamp(1rem, 4vw, 3rem);
    border-radius: 0.4rem;
    background: var(--card);
    box-shadow: 0 0.1rem 1rem #0002;
  }
}

@media print {
  .screen-only, .paper :global(th [aria-hidden]) { display: none; }
  .vote-record + .vote-record { break-before: page; }

  /* On a screen the table's box reaches into the margins. */
  .paper :global(.roll) { margin-inline: 0; padding-inline: 0; }

  .paper :global(td), .paper :global(th) {
    min-width: 0;
    height: auto;
    padding: 0.2rem 0.4rem;
    font-size: 9.5pt;
    overflow-wrap: normal;
    word-break: keep-all;
  }

  /* A cell asks for no width, so that a name of many words wraps before any one word breaks. */
  .paper :global(td) { max-width: 0; overflow-wrap: break-word; }

  /* Two unseen copies of a column's words ask for its width instead. */
  .paper :global([data-words])::before, .paper :global([data-words])::after {
    content: attr(data-words);
    height: 0;
    overflow: hidden;
    visibility: hidden;
    white-space: normal;
  }

  /* One insists on room for the longest word, up to a width that every column can have at once. */
  .paper :global([data-words])::before { display: block; width: min-content; max-width: 9em; }

  /* The other takes room for a longer word, if the sheet has any left. */
  .paper :global([data-words])::after {
    display: grid;
    grid-template-columns: minmax(0, min-content);
  }

  /* Spare room is shared in proportion, so this gives more of it to the two columns of names. */
  .paper :global(th:nth-child(2)), .paper :global(th:nth-child(4)) { min-width: 9em; }
}
