.minutes { max-width: 62rem; margin: 0 auto; }
.paper { overflow-wrap: anywhere; print-color-adjust: exact; }
.paper > * + * { margin-top: 2.25rem; }

header { padding-bottom: 1.25rem; border-bottom: 3px double var(--input); text-align: center; }
header p { max-width: none; margin: 0; }
.kicker { font-size: 0.8rem; letter-spacing: 0.12em; text-transform: uppercase; }
h2 { margin: 0.3rem 0; font: 700 2.1rem / 1.2 var(--font-heading); }
h3 { margin: 0; font-size: 1.2rem; }

.result { margin-bottom: 1rem; break-inside: avoid; break-after: avoid; }
.result p { max-width: none; margin: 0.5rem 0; }

.paper :global(td) { height: auto; padding-block: 0.3rem; }

.journal { margin: 0.5rem 0 0; padding: 0; font-size: 0.9rem; }

.journal li {
  display: grid;
  grid-template-columns: minmax(6rem, 10.5rem) minmax(50%, 1fr);
  gap: 0.5rem;
  break-inside: avoid;
}

.signatures { display: flex; gap: 3rem; padding-top: 2.5rem; break-inside: avoid; }
.signatures span { flex: 1; padding-top: 0.3rem; border-top: 1px solid; font-size: 0.85rem; }

@media screen {
  .minutes { padding: 1rem clamp(0.5rem, 2vw, 1.5rem) 3rem; }

  .paper {
    margin-top: 1rem;
    padding: clamp(1rem, 4vw, 3rem);
    border-radius: 0.4rem;
    background: var(--card);
    box-shadow: 0 0.1rem 1rem #0002;
  }
}

@media print {
  .screen-only, .paper :global(th [aria-hidden]) { display: none; }
  .vote-record + .vote-record { break-before: page; }

  .paper :global(td), .paper :global(th) {
    min-width: 0;
    height: auto;
    padding-block: 0.2rem;
    font-size: 9.5pt;
  }
}
