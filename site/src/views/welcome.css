.welcome {
  display: flex;
  flex-wrap: wrap;
  place-content: center;
  align-items: center;
  gap: 2.5rem 5rem;
  min-height: 100dvh;
  padding: 2rem 1.25rem;
}

.pitch { display: grid; flex: 0 1 32rem; gap: 1.25rem; }
.pitch > * { margin: 0; }
.pitch :global(button), .pitch input { min-height: 2.75rem; padding-inline: 1rem; }

.kicker {
  color: var(--primary-text);
  font-size: 0.85rem;
  font-weight: 700;
  letter-spacing: 0.12em;
  text-transform: uppercase;
}

h1 { font-size: clamp(2.1rem, 6vw, 3.3rem); line-height: 1.08; }
.lead { color: var(--muted-foreground); font-size: 1.15rem; }
form { display: grid; grid-template-columns: minmax(0, 1fr) auto; align-items: end; gap: 0.5rem; }
form > * { align-self: end; margin: 0; }

figure {
  flex: 0 1 26rem;
  overflow: hidden;
  margin: 0;
  border-radius: 1.25rem;
  background: var(--night);
  box-shadow: 0 1.5rem 3rem -1rem #151c3b88;
}

figcaption { margin: 0; padding: 1rem 2rem; color: #d5d8ec; text-align: center; }

.sample-banner {
  max-width: none;
  margin: 0;
  padding: 0.3rem 1rem;
  background: var(--selected);
  font-size: 0.9rem;
  text-align: center;
}

@media print { .sample-banner { display: none; } }
